// Tests of the contact list, as `contacts` and `report` print it, and of the rest of the report.
import csv
import server/scenarios { write_file }
import ./harness { ask, example, example_contacts, keep_only, printed, small_office, with_office }

test "contacts ranks the members who can still avoid falling short" with scenarios {
  with_office(example, () => { expect ask("contacts") == printed(example_contacts) })
}

test "report totals the members by outlook, above the contact list" with scenarios {
  with_office(example, () => {
    expect ask("report") == printed("""
      Outlook on 2027-01-07
      outlook             members  meaning
      qualified                 1  has enough confirmed months
      on_track                  1  will have, by paying the compulsory months ahead
      needs_back_payment        2  must also pay for gaps
      needs_voluntary           1  must also contribute voluntarily
      needs_verification        1  must also have unverified periods confirmed
      out_of_reach              1  falls short even with all of those
      total                     7

      Members with unverified months, which aren't counted as confirmed: 2

      Contact list
      {example_contacts}
      """)
  })
}

test "an office with no members has nobody to contact" with scenarios {
  with_office(example, () => {
    write_file("members.csv", "member,name,born")
    write_file("periods.csv", "member,kind,from,to,status")
    expect ask("report").stdout.ends_with(" 0\n\nThere is nobody to contact.\n")
  })
}

test "the qualified and those on track are nobody to contact" with scenarios {
  with_office(small_office, () => {
    keep_only("1,Sato,1960-04-20\n2,Suzuki,1977-04-15", ["1,employment,1990-01,1999-12,confirmed"])
    expect ask("report") == printed("""
      Outlook on 2027-01-07
      outlook             members  meaning
      qualified                 1  has enough confirmed months
      on_track                  1  will have, by paying the compulsory months ahead
      needs_back_payment        0  must also pay for gaps
      needs_voluntary           0  must also contribute voluntarily
      needs_verification        0  must also have unverified periods confirmed
      out_of_reach              0  falls short even with all of those
      total                     2

      There is nobody to contact.
      """)
  })
}

fn expect_contact_list(lines: Str) {
  expect ask("contacts") == printed(lines)
  expect ask("report").stdout.ends_with("\nContact list\n{lines}\n")
}

test "the contact list goes by the earlier of a gap's deadline and the last chance" with scenarios {
  with_office(small_office, () => {
    write_file(
      "members.csv",
      """
        member,name,born
        1,Abe,1957-06-10
        2,Ito,1965-06-10
        3,Tanaka,1968-03-10
        4,Kato,1964-11-03
        5,Mori,1958-09-12
        6,Sato,1969-06-20
        """,
    )
    write_file(
      "periods.csv",
      """
        member,kind,from,to,status
        1,self_paid,1990-01,1999-07,confirmed
        2,self_paid,1990-01,1990-02,confirmed
        2,self_paid,2024-01,2025-04,confirmed
        3,self_paid,1988-03,1995-08,confirmed
        4,employment,1985-04,1991-03,confirmed
        5,self_paid,1980-01,1984-12,confirmed
        5,employment,1985-01,1989-12,unverified
        6,employment,1990-04,1996-03,confirmed
        6,self_paid,2024-10,2025-03,confirmed
        """,
    )
    expect_contact_list("""
      rank  deadline    member  name    outlook             required  confirmed  repairable  spare  unverified
         1  2027-01-31  1       Abe     needs_voluntary          120        115           0      0           0
         2  2027-01-31  2       Ito     needs_voluntary          120         18           1      0           0
         3  2027-01-31  3       Tanaka  needs_back_payment       120         90          25    129           0
         4  2027-05-31  6       Sato    needs_back_payment       120         78          21    128           0
         5  2030-11-30  4       Kato    needs_voluntary          120         72           0     46           0
         6              5       Mori    needs_verification       120         60           0    -40          60
      """)

    // The other tables keep the gaps' own deadlines.
    expect csv.rows(ask("members --csv").stdout, ',')[1..].map(row => "{row[10]}")
      == ["", "2027-06-30", "2027-01-31", "", "", "2027-05-31"]
    expect ask("months 2").stdout.contains("repairable       2027-06-30")
  })
}

test "the contact list's deadline comes before the requirement rises" with scenarios {
  with_office(small_office, () => {
    rising = "required,2017-08,2027-03,60,,,,120\nrequired,2027-04,,60,,,,300"
    write_file("rules.csv", small_office.rules.replace("required,1961-04,,65,,,,120", rising))
    keep_only("1,Abe,1967-01-10\n2,Ito,1980-06-10", [
      "1,self_paid,2016-12,2026-06,confirmed", "2,employment,2015-01,2025-03,confirmed",
    ])
    expect_contact_list("""
      rank  deadline    member  name  outlook             required  confirmed  repairable  spare  unverified
         1  2027-03-31  1       Abe   needs_back_payment       120        115           6      3           0
         2  2027-05-31  2       Ito   needs_back_payment       300        123          21    125           0
      """)
  })
}

test "the last ties go by the id, as text" with scenarios {
  with_office(small_office, () => {
    keep_only("7,Abe,1968-03-10\n,,\n10,Ito,1968-03-10\n07,Kato,1968-03-10", [
      "7,self_paid,1988-03,1995-08,confirmed",
      "10,self_paid,1988-03,1995-08,confirmed",
      "07,self_paid,1988-03,1995-08,confirmed",
    ])
    expect ask("contacts", on: "2027-01-31") == printed("""
      rank  deadline    member  name  outlook             required  confirmed  repairable  spare  unverified
         1  2027-01-31  07      Kato  needs_back_payment       120         90          25    129           0
         2  2027-01-31  10      Ito   needs_back_payment       120         90          25    129           0
         3  2027-01-31  7       Abe   needs_back_payment       120         90          25    129           0
      """)
  })
}
