{"sheets":[{"stet_version":2,"id":1,"run":{"name":"Example: infant cereals","date":"2027-01-08","methods":{"iron":{"lowest":0.0200,"highest":5.0000,"tolerance":10.000},"calcium":{"lowest":0.1000,"highest":25.0000,"tolerance":10.000},"sodium":{"lowest":0.2000,"highest":20.0000,"tolerance":10.000}},"products":[{"id":1,"name":"Rice cereal","customer":"Meadowlark Foods","serving":15.0,"limits":{"iron":{"least":4.500,"most":7.500},"calcium":{"least":75.000,"most":135.000},"sodium":{"most":15.000}}},{"id":2,"name":"Oat & banana","customer":"Meadowlark Foods","serving":20.0,"limits":{"iron":{"least":4.000,"most":8.000},"calcium":{"least":90.000,"most":160.000},"sodium":{"most":20.000}}},{"id":3,"name":"Multigrain","customer":"Little Acorn","serving":25.0,"limits":{"iron":{"least":3.000,"most":7.000},"calcium":{"least":100.000},"sodium":{"most":30.000}}}],"samples":[{"id":5,"code":"IC-101","product_id":1},{"id":7,"code":"IC-102","product_id":1},{"id":9,"code":"IC-103","product_id":3},{"id":12,"code":"IC-104","product_id":2},{"id":14,"code":"IC-105","product_id":2},{"id":17,"code":"IC-106","product_id":1},{"id":20,"code":"IC-107","product_id":3},{"id":22,"code":"IC-108","product_id":2}],"vials":[{"stet_version":2,"id":4,"contents":{"control":{"name":"QC-1","strengths":{"iron":1.0000,"calcium":10.0000,"sodium":5.0000}}},"readings":{"iron":1.012000,"calcium":10.080000,"sodium":4.970000}},{"stet_version":2,"id":6,"contents":{"portion":{"sample_id":5,"weight":0.5012,"volume":50.0,"dilution":5.00,"wants":{"iron":true,"calcium":true,"sodium":true},"keeps_dilution":false}},"readings":{"iron":0.781000,"calcium":13.620000,"sodium":0.412000}},{"stet_version":2,"id":8,"contents":{"portion":{"sample_id":7,"weight":0.4987,"volume":50.0,"dilution":5.00,"wants":{"iron":true,"calcium":true,"sodium":true},"keeps_dilution":false}},"readings":{"iron":0.802000,"calcium":14.100000,"sodium":0.063000}},{"stet_version":2,"id":10,"contents":{"portion":{"sample_id":9,"weight":0.5003,"volume":50.0,"dilution":5.00,"wants":{"iron":true,"calcium":true,"sodium":true},"keeps_dilution":false}},"readings":{"iron":0.437000,"calcium":11.350000,"sodium":-2.401800}},{"stet_version":2,"id":11,"contents":{"control":{"name":"QC-2","strengths":{"iron":1.0000,"calcium":10.0000,"sodium":5.0000}}},"readings":{"iron":0.981000,"calcium":9.640000,"sodium":5.090000}},{"stet_version":2,"id":13,"contents":{"portion":{"sample_id":12,"weight":0.5021,"volume":50.0,"dilution":5.00,"wants":{"iron":true,"calcium":true,"sodium":true},"keeps_dilution":false}},"readings":{"iron":0.613000,"calcium":11.480000,"sodium":0.924000}},{"stet_version":2,"id":15,"contents":{"portion":{"sample_id":14,"weight":0.4994,"volume":50.0,"dilution":5.00,"wants":{"iron":true,"calcium":true,"sodium":true},"keeps_dilution":false}},"readings":{"iron":0.588000,"calcium":11.020000,"sodium":1.107000}},{"stet_version":2,"id":16,"contents":{"control":{"name":"QC-3","strengths":{"iron":1.0000,"calcium":10.0000,"sodium":5.0000}}},"readings":{"iron":1.034000,"calcium":8.620000,"sodium":5.160000}},{"stet_version":2,"id":18,"contents":{"portion":{"sample_id":17,"weight":0.5008,"volume":50.0,"dilution":5.00,"wants":{"iron":true,"calcium":true,"sodium":true},"keeps_dilution":false}},"readings":{"iron":0.745000,"calcium":12.370000,"sodium":0.388000}},{"stet_version":2,"id":19,"contents":{"control":{"name":"QC-4","strengths":{"iron":1.0000,"calcium":10.0000,"sodium":5.0000}}},"readings":{"iron":1.021000,"calcium":10.210000,"sodium":4.880000}},{"stet_version":2,"id":21,"contents":{"portion":{"sample_id":20,"weight":0.4979,"volume":50.0,"dilution":2.00,"wants":{"iron":true,"calcium":true,"sodium":true},"keeps_dilution":false}},"readings":{"iron":1.094000,"calcium":28.700000,"sodium":4.312000}},{"stet_version":2,"id":23,"contents":{"portion":{"sample_id":22,"weight":0.5016,"volume":50.0,"dilution":5.00,"wants":{"iron":true,"calcium":true,"sodium":true},"keeps_dilution":false}},"readings":{"iron":0.634000,"calcium":12.710000,"sodium":0.871000}},{"stet_version":2,"id":24,"contents":{"control":{"name":"QC-5","strengths":{"iron":1.0000,"calcium":10.0000,"sodium":5.0000}}},"readings":{"iron":0.993000,"calcium":10.130000,"sodium":4.930000}}],"next_id":25},"register":{"signed":[{"stet_version":2,"number":1,"sample_id":5,"replaces":[],"signature":{"name":"Bo","date":"2027-01-09"},"certificate":{"stet_version":2,"sample_code":"IC-101","product":"Rice cereal","customer":"Meadowlark Foods","serving":15.0,"run_name":"Example: infant cereals","days":["2027-01-08"],"lines":{"iron":{"amount":{"measured":{"trillionths":"5840000000000","places":2}},"side":"within","limits":{"least":4.500,"most":7.500},"before":{"name":"QC-1","recovery":{"trillionths":"101000000000000","places":0}},"after":{"name":"QC-2","recovery":{"trillionths":"98100000000000","places":1}}},"calcium":{"amount":{"measured":{"trillionths":"102000000000000","places":0}},"side":"within","limits":{"least":75.000,"most":135.000},"before":{"name":"QC-1","recovery":{"trillionths":"101000000000000","places":0}},"after":{"name":"QC-2","recovery":{"trillionths":"96400000000000","places":1}}},"sodium":{"amount":{"measured":{"trillionths":"3080000000000","places":2}},"side":"within","limits":{"most":15.000},"before":{"name":"QC-1","recovery":{"trillionths":"99400000000000","places":1}},"after":{"name":"QC-2","recovery":{"trillionths":"102000000000000","places":0}}}}}},{"stet_version":2,"number":2,"sample_id":7,"replaces":[],"signature":{"name":"Bo","date":"2027-01-09"},"certificate":{"stet_version":2,"sample_code":"IC-102","product":"Rice cereal","customer":"Meadowlark Foods","serving":15.0,"run_name":"Example: infant cereals","days":["2027-01-08"],"lines":{"iron":{"amount":{"measured":{"trillionths":"6030000000000","places":2}},"side":"within","limits":{"least":4.500,"most":7.500},"before":{"name":"QC-1","recovery":{"trillionths":"101000000000000","places":0}},"after":{"name":"QC-2","recovery":{"trillionths":"98100000000000","places":1}}},"calcium":{"amount":{"measured":{"trillionths":"106000000000000","places":0}},"side":"within","limits":{"least":75.000,"most":135.000},"before":{"name":"QC-1","recovery":{"trillionths":"101000000000000","places":0}},"after":{"name":"QC-2","recovery":{"trillionths":"96400000000000","places":1}}},"sodium":{"amount":{"less_than":{"trillionths":"1510000000000","places":2}},"side":"within","limits":{"most":15.000},"before":{"name":"QC-1","recovery":{"trillionths":"99400000000000","places":1}},"after":{"name":"QC-2","recovery":{"trillionths":"102000000000000","places":0}}}}}},{"stet_version":2,"number":3,"sample_id":9,"replaces":[],"signature":{"name":"Bo","date":"2027-01-09"},"certificate":{"stet_version":2,"sample_code":"IC-103","product":"Multigrain","customer":"Little Acorn","serving":25.0,"run_name":"Example: infant cereals","days":["2027-01-08"],"lines":{"iron":{"amount":{"measured":{"trillionths":"5460000000000","places":2}},"side":"within","limits":{"least":3.000,"most":7.000},"before":{"name":"QC-1","recovery":{"trillionths":"101000000000000","places":0}},"after":{"name":"QC-2","recovery":{"trillionths":"98100000000000","places":1}}},"calcium":{"amount":{"measured":{"trillionths":"142000000000000","places":0}},"side":"within","limits":{"least":100.000},"before":{"name":"QC-1","recovery":{"trillionths":"101000000000000","places":0}},"after":{"name":"QC-2","recovery":{"trillionths":"96400000000000","places":1}}},"sodium":{"amount":{"less_than":{"trillionths":"2500000000000","places":2}},"side":"within","limits":{"most":30.000},"before":{"name":"QC-1","recovery":{"trillionths":"99400000000000","places":1}},"after":{"name":"QC-2","recovery":{"trillionths":"102000000000000","places":0}}}}}},{"stet_version":2,"number":4,"sample_id":22,"replaces":[],"signature":{"name":"Bo","date":"2027-01-09"},"certificate":{"stet_version":2,"sample_code":"IC-108","product":"Oat & banana","customer":"Meadowlark Foods","serving":20.0,"run_name":"Example: infant cereals","days":["2027-01-08"],"lines":{"iron":{"amount":{"measured":{"trillionths":"6320000000000","places":2}},"side":"within","limits":{"least":4.000,"most":8.000},"before":{"name":"QC-4","recovery":{"trillionths":"102000000000000","places":0}},"after":{"name":"QC-5","recovery":{"trillionths":"99300000000000","places":1}}},"calcium":{"amount":{"measured":{"trillionths":"127000000000000","places":0}},"side":"within","limits":{"least":90.000,"most":160.000},"before":{"name":"QC-4","recovery":{"trillionths":"102000000000000","places":0}},"after":{"name":"QC-5","recovery":{"trillionths":"101000000000000","places":0}}},"sodium":{"amount":{"measured":{"trillionths":"8680000000000","places":2}},"side":"within","limits":{"most":20.000},"before":{"name":"QC-4","recovery":{"trillionths":"97600000000000","places":1}},"after":{"name":"QC-5","recovery":{"trillionths":"98600000000000","places":1}}}}}}]},"record":{"corrections":[{"number":1,"at":"2027-01-09T10:17:26.302Z","kind":"direct","changes":[{"subject":{"vial":[10,4,"IC-103"]},"difference":{"altered":[{"reading":"sodium"},"2.4018","-2.4018"]}}],"voided":[],"cleared":[{"code":"IC-103","nutrient":"sodium","was":{"outside":"30.004"}}],"reason":{"text":"Misread the printout","name":"Ada","date":"2027-01-09"}}]}}],"next_id":2,"next_number":5}