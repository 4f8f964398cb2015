rule,from,to,min_age,max_age,counts_toward,share,months,note
required,1961-04,2017-07,65,,,,300,An illustration and not a statement of the law
required,2017-08,,65,,,,120,
compulsory,1961-04,,20,59,,,25,Two years from the end of the next month
voluntary,1986-04,,60,64,,,,
voluntary,1995-04,,65,69,,,,
employment,1961-04,,,19,eligibility,,,
employment,1961-04,,20,59,both,1,,
employment,1961-04,,60,69,eligibility,,,
self_paid,1961-04,,20,69,both,1,,
dependent,1961-04,1986-03,20,59,eligibility,,,
dependent,1986-04,,20,59,both,1,,
full_exemption,1961-04,2009-03,20,59,both,1/3,,
full_exemption,2009-04,,20,59,both,1/2,,
three_quarter_exemption,2006-07,2009-03,20,59,both,1/2,,With the rest paid
three_quarter_exemption,2009-04,,20,59,both,5/8,,With the rest paid
half_exemption,2002-04,2009-03,20,59,both,2/3,,With the rest paid
half_exemption,2009-04,,20,59,both,3/4,,With the rest paid
quarter_exemption,2006-07,2009-03,20,59,both,5/6,,With the rest paid
quarter_exemption,2009-04,,20,59,both,7/8,,With the rest paid
student_deferral,2000-04,,20,59,eligibility,,,
unpaid,1961-04,,,,neither,,,
