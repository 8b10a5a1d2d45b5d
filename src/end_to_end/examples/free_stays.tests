// The owner's example of stays that are given away, with what each export in turn has to print.
import server/scenarios { read_file, write_file }
import /src/samples { prices_header, rates_header }
import ../helpers { with_tool }
import ./outcomes { Case, expect_outcomes }

const rates = "LIS1,2027-01-01,6,13,23\nLIS1,2027-02-01,7,13,23\n"
const prices = "LIS1,2027-01-01,110,30,60\nLIS1,2027-02-02,120,30,60\n"

const cases: List<Case> = [
  Case {
    night: "2027-01-30",
    rows: [
      "LIS1,FREE-1,package,0.00,7,,14,3", "LIS1,F-1,meal,28.50,,,,", "LIS1,F-2,spa,0.02,,,,",
      "LIS1,P-1,package,140.00,1,,1,",
    ],
    outcome: :report(january_30),
  },
  Case { night: "2027-01-31", rows: [], outcome: :report(january_31) },
  Case {
    night: "2027-02-01",
    rows: ["LIS1,FREE-1,room,80.00,,,,"],
    outcome: :refusal("LIS1 FREE-1: the reference was already used on 2027-01-30"),
  },
  Case {
    night: "2027-02-01",
    rows: [
      "LIS1,FREE-2,package,0.00,1,,,", "LIS1,T-1,package,0.01,1,,1,1",
      "LIS1,T-2,package,0.01,3,,3,", "LIS1,P-1,change,140.00,2,,2,",
    ],
    outcome: :report(february_1),
  },
  Case {
    night: "2027-02-02",
    rows: ["LIS1,FREE-2,cancel,,,,,", "LIS1,FREE-1,change,53.50,0,,,"],
    outcome: :report(february_2),
  },
  Case {
    night: "2027-02-03",
    rows: ["LIS1,FREE-2,cancel,,,,,"],
    outcome: :refusal("LIS1 FREE-2: the sale was already canceled"),
  },
  Case {
    night: "2027-02-03",
    rows: ["LIS1,FREE-1,cancel,,,,,", "LIS1,T-1,cancel,,,,,", "LIS1,P-1,change,70.00,0,,,"],
    outcome: :report(february_3),
  },
]

test "free stays have no records, and every night repeats and reconciles as it was" with scenarios {
  with_tool(() => {
    write_file("rates", rates_header + rates)
    write_file("prices", prices_header + prices)
    expect_outcomes(cases)
    expect read_file("books/2027-01-31/LIS1.rev")
      == "HLIS1  20270131                            \r\nT000000000000000000\{000000000000\{          \r\n"
    file = read_file("books/2027-02-01/LIS1.rev") else panic("it was exported")
    expect file.lines() is [_, `D20270201T-1         ROOM0700000000A000000{`, _]
  })
}

const january_30 = """
  LIS1 2027-01-30: the old reader accepts 4 records.
            gross    VAT  old gross  old VAT
    room   110.00   6.23     140.00     7.92
    meal    58.50   6.73      28.50     3.28
    spa      0.02   0.00       0.02     0.00
    total  168.52  12.96     168.52    11.20
    Postings with the old writer's bytes: 2
    Differences: 2, adding up to gross 0.00, VAT 1.76
      FREE-1: gross 0.00, VAT 0.00
        A package of 0.00 has nothing tonight, and 0.00 on later nights. The old writer books it all tonight as a room.
      P-1: gross 0.00, VAT 1.76
        A package of 140.00 has room 110.00, meal 30.00 tonight, and 0.00 on later nights. The old writer books it all tonight as a room.

  """

const january_31 = """
  LIS1 2027-01-31: the old reader accepts 0 records.
           gross   VAT  old gross  old VAT
    room    0.00  0.00       0.00     0.00
    meal    0.00  0.00       0.00     0.00
    spa     0.00  0.00       0.00     0.00
    total   0.00  0.00       0.00     0.00
    Postings with the old writer's bytes: 0
    Differences: none

  """

const february_1 = """
  LIS1 2027-02-01: the old reader accepts 1 record.
           gross   VAT  old gross  old VAT
    room    0.01  0.00       0.02     0.00
    meal    0.00  0.00       0.00     0.00
    spa     0.00  0.00       0.00     0.00
    total   0.01  0.00       0.02     0.00
    Postings with the old writer's bytes: 1
    Differences: 3, adding up to gross -0.01, VAT 0.00
      FREE-2: gross 0.00, VAT 0.00
        A package of 0.00 has nothing tonight, and 0.00 on later nights. The old writer books it all tonight as a room.
      T-2: gross -0.01, VAT 0.00
        A package of 0.01 has nothing tonight, and 0.01 on later nights. The old writer books it all tonight as a room.
      P-1: gross 0.00, VAT 0.00
        The price is changed from 140.00 to 140.00, with nothing tonight, and 0.00 on later nights. The old writer hears of no changes.

  """

const february_2 = """
  LIS1 2027-02-02: the old reader accepts 2 records.
           gross   VAT  old gross  old VAT
    room   53.51  3.50       0.00     0.00
    meal    0.00  0.00       0.00     0.00
    spa     0.00  0.00       0.00     0.00
    total  53.51  3.50       0.00     0.00
    Postings with the old writer's bytes: 0
    Differences: 3, adding up to gross 53.51, VAT 3.50
      FREE-2: gross 0.00, VAT 0.00
        A canceled package of 0.00 reverses what was exported: nothing. The old writer reverses the whole price as a room.
      FREE-1: gross 53.50, VAT 3.50
        The price is changed from 0.00 to 53.50, with room 53.50 tonight, and 0.00 on later nights. The old writer hears of no changes.
      T-2: gross 0.01, VAT 0.00
        A package of 0.01 has room 0.01 tonight, and 0.00 on later nights. The old writer booked it all on 2027-02-01.

  """

const february_3 = """
  LIS1 2027-02-03: the old reader accepts 4 records.
             gross    VAT  old gross  old VAT
    room   -108.51  -6.62      -0.01     0.00
    meal    -15.00  -1.72       0.00     0.00
    spa       0.00   0.00       0.00     0.00
    total  -123.51  -8.34      -0.01     0.00
    Postings with the old writer's bytes: 1
    Differences: 2, adding up to gross -123.50, VAT -8.34
      FREE-1: gross -53.50, VAT -3.50
        A canceled package of 0.00 reverses what was exported: room -53.50. The old writer reverses the whole price as a room.
        Its price was changed to 53.50 on 2027-02-02.
      P-1: gross -70.00, VAT -4.84
        The price is changed from 140.00 to 70.00, with room -55.00, meal -15.00 tonight, and 0.00 on later nights. The old writer hears of no changes.

  """
