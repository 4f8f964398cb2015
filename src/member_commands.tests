// Tests of the commands `members` and `months`.
import csv
import server/scenarios { CommandResult, write_file }
import ./harness { ask, example, keep_only, printed, small_office, with_office }

test "members gives everybody's totals, with the unverified ones apart" with scenarios {
  with_office(example, () => {
    expect ask("members") == printed("""
      member  name       outlook             required  confirmed  amount  unverified  unverified_amount  lapsed  repairable  deadline    compulsory_ahead  voluntary_ahead  no_rule
      1001    佐藤 花子  qualified                120        309  279.50           0               0.00     179          15  2027-01-31                 0              110        0
      1002    鈴木 一郎  on_track                 120         77   45.00           0               0.00      44          16  2027-01-31               343              120        0
      1003    高橋 健    needs_back_payment       120         78   78.00           0               0.00     352          21  2027-05-31                29              120        0
      1004    田中 美咲  needs_back_payment       120         90   90.00          12              12.00     351          25  2027-01-31                14              120        0
      1005    伊藤 誠    needs_voluntary          120         72   72.00           0               0.00     408           0                             0               94        0
      1006    渡辺 和子  needs_verification       120         60   60.00          60              60.00     420           0                             0               20        0
      1007    山本 進    out_of_reach             120         36   36.00           0               0.00     444           0                             0               13        0
      """)
  })
}

test "months shows each run of like months" with scenarios {
  with_office(example, () => {
    write_file(
      "periods.csv",
      """
        member,kind,from,to,status
        1002,student_deferral,2015-07,2018-03,confirmed
        1002,employment,2018-01,2024-10,confirmed
        1002,half_exemption,2025-01,,confirmed
        1002,employment,2024-12,2025-01,unverified
        """,
    )
    expect ask("months 1002") == printed("""
      from     to       months  records                      counts_toward  share  if_verified  payment           deadline    warning
      1995-08  2015-06     239                               neither
      2015-07  2015-07       1  student_deferral             neither                                                          no_rule
      2015-08  2017-12      29  student_deferral             eligibility
      2018-01  2018-03       3  employment student_deferral  both           1
      2018-04  2024-10      79  employment                   both           1
      2024-11  2024-11       1                               neither                            lapsed
      2024-12  2024-12       1  employment?                  neither               both 1       repairable        2027-01-31
      2025-01  2025-01       1  employment? half_exemption   both           3/4    both 1
      2025-02  2026-12      23  half_exemption               both           3/4
      2027-01  2055-07     343  half_exemption               neither                            compulsory_ahead
      2055-08  2065-07     120  half_exemption               neither                            voluntary_ahead
      """)
  })
}

test "a gap is shown as repairable on its last day, and not on the next" with scenarios {
  with_office(example, () => {
    expect ask("months 1004", on: "2027-01-31").stdout.contains("2027-01-31")
    expect not ask("months 1004", on: "2027-02-01").stdout.contains("2027-01-31")
  })
}

test "--csv gives the same cells, and a spreadsheet can't run or change them" with scenarios {
  with_office(example, () => {
    write_file("members.csv", "member,name,born\n007,\"=1+1, 花子\",1967-04-02")
    write_file(
      "periods.csv",
      "member,kind,from,to,status\n007,full_exemption,2000-01,2000-03,confirmed",
    )
    list = ask("contacts --csv").stdout
    expect list.starts_with("\u{feff}rank,deadline,member,")
    expect csv.rows(list, ',')[1]
      == ["1", "2027-01-31", "'007", "'=1+1, 花子", "needs_voluntary", "120", "3", "25", "31", "0"]
    expect csv.rows(ask("members --csv").stdout, ',')[1][4..6] == ["3", "1.00"]
    expect csv.rows(ask("months 007 --csv").stdout, ',')[3][..6]
      == ["'2000-01", "'2000-03", "3", "full_exemption", "both", "'1/3"]
  })
}

const rules_with_exemption = """
  {small_office.rules}
  full_exemption,1961-04,2009-03,20,59,both,1/3,
  full_exemption,2009-04,,20,59,both,1/2,
  """

test "months needs no requirement, and starts a row where a share changes" with scenarios {
  with_office(small_office, () => {
    write_file("rules.csv", rules_with_exemption.replace("required,1961-04,,65,,,,120\n", ""))
    keep_only("1,Abe,1988-04-01", [
      "1,full_exemption,2008-02,2009-12,confirmed",
      "1,employment,2009-10,2024-10,confirmed",
      "1,employment,2024-12,2025-01,unverified",
      "1,full_exemption,2025-01,2026-12,confirmed",
    ])
    expect ask("months 1") == printed("""
      from     to       months  records                     counts_toward  share  if_verified  payment           deadline    warning
      1988-04  2008-01     238                              neither
      2008-02  2008-02       1  full_exemption              neither                                                          no_rule
      2008-03  2009-03      13  full_exemption              both           1/3
      2009-04  2009-09       6  full_exemption              both           1/2
      2009-10  2009-12       3  employment full_exemption   both           1
      2010-01  2024-10     178  employment                  both           1
      2024-11  2024-11       1                              neither                            lapsed
      2024-12  2024-12       1  employment?                 neither               both 1       repairable        2027-01-31
      2025-01  2025-01       1  employment? full_exemption  both           1/2    both 1
      2025-02  2026-12      23  full_exemption              both           1/2
      2027-01  2048-02     254                              neither                            compulsory_ahead
      2048-03  2058-02     120                              neither                            voluntary_ahead
      """)
  })
}

test "--csv quotes each cell below the header, and ends its lines with CRLF" with scenarios {
  with_office(small_office, () => {
    write_file("rules.csv", rules_with_exemption)
    keep_only("007,\"=1+1, Ann\",1967-04-02", [
      "007,full_exemption,2000-01,2000-02,confirmed",
      "007,employment,2000-02,2000-03,unverified",
    ])
    header = "member,name,outlook,required,confirmed,amount,unverified,unverified_amount,"
      + "lapsed,repairable,deadline,compulsory_ahead,voluntary_ahead,no_rule"
    row = `"'007","'=1+1, Ann","needs_voluntary","120","2","0.66","1","1.66",`
      + `"450","25","2027-01-31","3","120","0"`
    expect ask("members --csv") == CommandResult { stdout: "\u{feff}{header}\r\n{row}\r\n" }
  })
}
