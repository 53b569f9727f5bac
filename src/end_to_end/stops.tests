// Campaigns with no ledger that a signal stops. ../stop.tests has the printing of their reports.
import unix { SignalKind }
import server/scenarios { start_command, wait }
import ../made_up { DrawnCampaign, HalfMinutes }
import ../main { with_tool, write_campaign }
import ./judge { expect_true_report }

test "a signal stops the campaign, and the report says which aliquots were loaded" with scenarios {
  (signal, exit_code) = each((SignalKind.int, 130), (SignalKind.term, 143), (SignalKind.hup, 129))
  with_tool(() => {
    process = start_command("campaign.json --speed 1")
    wait(7m)  // The slow test is being read, and the paste's rheometer is warming up.
    process.signal(signal)
    expect process.wait_for_exit(1s) == exit_code
    expect process.stdout() == """
      Results
      sample      test  viscosity (Pa·s)                    aliquot  fixture      rheometer
      hdpe        slow  none (stopped)                      1        plate-25     north
      hdpe        fast  3184.86 at 1 mm, 3184.86 at 0.5 mm  2        serrated-25  south
      clay-paste  flow  none (stopped)

      Wall slip and repeats: none

      Samples that ran out: none

      Tests with a result: 1 of 3

      """
  })
}

test "a sample that a stop left untouched hasn't run out" with scenarios {
  plan = made_up.lab(1, [made_up.sample("sticky", 2, [["smooth-a"], ["smooth-a"], ["smooth-a"]])])
  with_tool(() => {
    write_campaign(plan)
    process = start_command("campaign.json --speed 1")
    wait(1m)  // The rheometer is warming up for the first test.
    process.signal(:int)
    expect process.wait_for_exit(1s) == 130
    expect process.stdout() == """
      Results
      sample  test    viscosity (Pa·s)        aliquot  fixture  rheometer
      sticky  test-0  none (stopped)
      sticky  test-1  none (stopped)
      sticky  test-2  none (out of aliquots)

      Wall slip and repeats: none

      Samples that ran out: none

      Tests with a result: 0 of 3

      """
  })
}

test "any stopped campaign's report has every test, slipped run and sample that ran out" (
  drawn: DrawnCampaign,
  stop: HalfMinutes,
) with scenarios {
  with_tool(() => {
    write_campaign(drawn.plan())
    process = start_command("campaign.json --speed 1")
    wait(30s * stop + 10s)
    was_running = process.exit_code() is none
    process.signal(:int)
    exit_code = process.wait_for_exit(1s)
    is_complete = expect_true_report(drawn.plan(), process.stdout(), process.stderr())
    expect exit_code == if was_running { 130 } else if is_complete { 0 } else { 1 }
  })
}
