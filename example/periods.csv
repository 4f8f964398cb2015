member,kind,from,to,status
1001,employment,1984-04,1992-03,confirmed
1001,dependent,1991-10,2008-12,confirmed
1001,full_exemption,2009-01,2009-12,confirmed
1002,student_deferral,2015-08,2018-03,confirmed
1002,employment,2018-04,2021-03,confirmed
1002,employment,2026-04,,confirmed
1003,employment,1990-04,1996-03,confirmed
1003,self_paid,2024-10,2025-03,confirmed
1004,self_paid,1988-03,1995-08,confirmed
1004,employment,2001-01,2001-12,unverified
1005,employment,1985-04,1991-03,confirmed
1006,self_paid,1980-01,1984-12,confirmed
1006,employment,1984-01,1989-12,unverified
1007,self_paid,1990-01,1992-12,confirmed
