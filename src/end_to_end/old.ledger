labrun ledger 1 000000000000038d fae2c725
{"sample":"paste","test":"slow","shear_rate":1,"gaps_mm":[1,0.5],"tolerance":5.00,"run":{"rheometer":"north","aliquot":1,"fixture":"plate","outcome":"interrupted"}}
{"sample":"paste","test":"slow","shear_rate":1,"gaps_mm":[1,0.5],"tolerance":5.00,"run":{"rheometer":"north","aliquot":1,"fixture":"plate","outcome":{"readings":{"first":300.000000,"second":300.000000}}}}
{"sample":"paste","test":"fast","shear_rate":10,"gaps_mm":[1,0.5],"tolerance":5.00,"run":{"rheometer":"north","aliquot":4,"fixture":"plate","outcome":"interrupted"}}
{"sample":"paste","test":"fast","shear_rate":10,"gaps_mm":[1,0.5],"tolerance":5.00,"run":{"rheometer":"north","aliquot":4,"fixture":"plate","outcome":{"readings":{"first":200.000000,"second":150.000000}}}}
{"sample":"paste","test":"long","shear_rate":0.5,"gaps_mm":[1,0.5],"tolerance":5.00,"run":{"rheometer":"north","aliquot":5,"fixture":"plate","outcome":"interrupted"}}
