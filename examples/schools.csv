school,last_year_grant,primary,secondary,low_ses,indigenous,allowance
Banksia Primary,1200000,120.4,0,30,6,small_primary
Coolabah High,10400000,0,850,110,12,small_secondary
Jarrah Central,3500000,180,140.6,95,40,small_secondary
Mulga Creek,297000,12,0,9,8,small_primary
Wattle East Primary,3400000,371,0,140,21,small_primary
Wattle West Primary,3400000,371,0,140,21,small_primary
