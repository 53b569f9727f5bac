// Ledgers that are refused, can't be written, or are lost during a campaign.
import file_details
import io
import unix { SignalKind }
import server/scenarios { CommandResult, main_host, run_command, set_disk_fault, wait, write_file }
import ../campaign { Sample }
import ../made_up { DrawnCampaign, HalfMinutes }
import ../main { expect_refusal, run_today, start_today, with_tool, write_campaign }
import ./judge { expect_true_days }
import ./samples { gel, melt, one_rheometer, paste }

test "a file that isn't a ledger, or can't be made, runs nothing" with scenarios {
  with_tool(() => {
    write_campaign(one_rheometer([paste]))
    write_file("lab.ledger", "order more serrated plates")
    expect_refusal("lab.ledger: it isn't a ledger")
    expect run_command("campaign.json --ledger campaign.json")
      == CommandResult { exit_code: 2, stderr: "labrun: campaign.json: it isn't a ledger\n" }
    expect run_command("campaign.json --ledger no/lab")
      == CommandResult { exit_code: 2, stderr: "labrun: \"no/lab\": no such file or folder\n" }
  })
}

test "a ledger that another campaign is using is refused, and that one goes on" with scenarios {
  with_tool(() => {
    write_campaign(one_rheometer([gel]))
    first = start_today(each(1m, 3m))
    expect_refusal("lab.ledger: the ledger is in use by another campaign")
    expect first.wait_for_exit(1h) == 1
    expect run_today() == CommandResult { exit_code: 1, stdout: first.stdout() }
  })
}

const ledger_warning = "labrun: stopped, as the ledger can't be written: \"lab.ledger\": "

test "a ledger that can't be written stops the campaign, with a report and code 3" with scenarios {
  with_tool(() => {
    write_campaign(one_rheometer([Sample { ..melt, tests: melt.tests[..1] }]))
    process = start_today(3m)
    set_disk_fault(:full)
    expect process.wait_for_exit(1h) == 3
    expect process.stderr().ends_with(
      "labrun: stopped, as the ledger can't be written: \"lab.ledger\": the disk is full\n"
    )

    // The run's readings weren't saved, so they aren't shown.
    expect process.stdout().contains("melt    slow  none (stopped)    1        plate    north\n")
    expect process.stdout().contains("melt    2     1\n")
    set_disk_fault(:ok)
    expect run_today().stderr == "running melt slow on north (aliquot 2, plate)\n"
  })
}

test "a ledger that's set aside, with a copy in its place, stops the campaign" with scenarios {
  with_tool(() => {
    process = start_today(1m)  // Both rheometers are warming up.
    main_host().run_function(() => {
      io.rename("lab.ledger", "lab.bak")
      io.copy_file("lab.bak", "lab.ledger")
    })

    expect process.wait_for_exit(1h) == 3
    expect process.stderr().starts_with(ledger_warning) and process.stderr().lines().size == 1
    expect process.stdout().ends_with("Tests with a result: 0 of 3\n")
  })
}

test "a stop doesn't hide a ledger that was removed" with scenarios {
  with_tool(() => {
    process = start_today(3m)  // Two aliquots are loaded, and neither run has ended.
    main_host().run_function(() => io.remove("lab.ledger"))
    wait(1m)
    process.signal(:term)
    expect process.wait_for_exit(1s) == 3
    expect process.stderr().ends_with("{ledger_warning}no such file or folder\n")
    expect process.stdout().ends_with("Tests with a result: 0 of 3\n")
  })
}

type LedgerName = only_name | hard_link | symbolic_link

fn LedgerName.create(self) {
  if self is :only_name { return }
  io.save("real.ledger", "")
  if self is :hard_link {
    file_details.make_hard_link("real.ledger", "lab.ledger")
  } else {
    file_details.make_symlink("real.ledger", "lab.ledger")
  }
}

// What someone may do to a ledger that's in use.
table Meddling       | loses_ledger: Bool {
  back_up            | false
  move_and_move_back | false
  move_and_link_back | false
  remove             | true
  move               | true
  move_and_copy_back | true
  replace_with_copy  | true
  link_to_copy       | true
  empty              | true
  lengthen           | true
}

fn Meddling.apply(self) {
  io.copy_file("lab.ledger", "copy")
  match self {
    :back_up => {}
    :move_and_move_back => {
      io.rename("lab.ledger", "moved")
      io.rename("moved", "lab.ledger")
    }
    :move_and_link_back => {
      io.rename("lab.ledger", "moved")
      file_details.make_symlink("moved", "lab.ledger")
    }
    :remove => io.remove("lab.ledger")
    :move => io.rename("lab.ledger", "moved")
    :move_and_copy_back => {
      io.rename("lab.ledger", "moved")
      io.copy_file("moved", "lab.ledger")
    }
    :replace_with_copy => io.rename("copy", "lab.ledger")
    :link_to_copy => {
      io.remove("lab.ledger")
      file_details.make_symlink("copy", "lab.ledger")
    }
    :empty => io.open_to_write("lab.ledger").resize(0)
    :lengthen => io.open_to_write("lab.ledger").add("\n")
  }
}

table StopSignal | signal: SignalKind {
  ctrl_c         | :int
  terminate      | :term
  hang_up        | :hup
}

test "whatever is done to the ledger, the next day has every run or the exit code is 3" (
  drawn: DrawnCampaign,
  name: LedgerName,
  meddling: Meddling,
  after: HalfMinutes,
  stop: StopSignal?,
) with scenarios {
  with_tool(() => {
    write_campaign(drawn.plan())
    main_host().run_function(() => name.create())
    process = start_today(30s * after + 10s)
    if process.exit_code() is not none { return }

    log = process.stderr()
    main_host().run_function(() => meddling.apply())
    if stop is some(how) { process.signal(how.signal) }
    exit_code = process.wait_for_exit(24h) else panic("every campaign ends")
    expect process.stdout().contains("Tests with a result")
    expect (exit_code == 3) == meddling.loses_ledger
    if meddling.loses_ledger {
      [warning] = process.stderr()[log.size..].lines() else panic("nothing more is loaded")
      expect warning.starts_with(ledger_warning)
    } else {
      today = CommandResult { exit_code, stdout: process.stdout(), stderr: process.stderr() }
      expect_true_days(drawn.plan(), [today, run_today()])
    }
  })
}
