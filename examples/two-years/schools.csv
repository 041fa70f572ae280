school,last_year_grant,last_year_students,primary,secondary,low_ses,indigenous,allowance
Acacia Rise Primary,0,0,100,0,20,2,small_primary
Banksia Primary,1200000,120.4,150,0,38,7,small_primary
Coolabah High,10400000,850,0,790,102,11,small_secondary
Jarrah Central,3500000,320.6,180,140.6,95,40,small_secondary
Mulga Creek,297000,12,8,0,6,5,small_primary
Quandong Siding,205000,6,0,0,0,0,small_primary
Wattle East Primary,3400000,371,400,0,151,23,small_primary
