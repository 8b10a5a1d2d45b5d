// The owner's example of stays that are changed, with what each export in turn has to print.
import server/scenarios { read_file, write_file }
import /src/samples { prices_header, rates_header }
import ../helpers { with_tool }
import ./outcomes { Case, expect_outcomes }

const rates = "LIS1,2027-01-01,6,13,23\nLIS1,2027-02-01,7,13,23\n"
const prices = "LIS1,2027-01-01,95,30,65\nLIS1,2027-02-01,110,30,65\n"

const cases: List<Case> = [
  Case {
    night: "2027-01-30",
    rows: [
      "LIS1,P-1,package,500.00,4,1,4,0", "LIS1,P-2,package,250.00,2,1,2,0",
      "LIS1,P-3,package,399.99,3,1,3,1", "LIS1,P-4,package,380.00,4,,,",
      "LIS1,G-1,package,250000.00,1,200,200,0",
    ],
    outcome: :report(january_30),
  },
  Case { night: "2027-01-31", rows: ["LIS1,P-4,change,150.00,0,,,"], outcome: :report(january_31) },
  Case {
    night: "2027-02-01",
    rows: ["LIS1,P-1,change,235.83,1,1,1,0"],
    outcome: :refusal("LIS1 P-1: with nights left, the lowest price allowed is 235.84"),
  },
  Case {
    night: "2027-02-01",
    rows: [
      "LIS1,P-3,change,200.00,0,,,", "LIS1,P-1,change,235.84,0,,,", "LIS1,F-1,room,120.00,,,,",
      "LIS1,P-2,change,520.01,2,1,2,0", "LIS1,G-1,change,50000.00,0,0,0,0",
    ],
    outcome: :report(february_1),
  },
  Case {
    night: "2027-02-02",
    rows: ["LIS1,F-1,change,100.00,0,,,"],
    outcome: :refusal("LIS1 F-1: only a package can be changed"),
  },
  Case {
    night: "2027-02-02",
    rows: ["LIS1,P-1,change,235.83,0,,,", "LIS1,P-1,change,230.00,0,,,"],
    outcome: :refusal("LIS1 P-1: the package was already changed tonight"),
  },
  Case {
    night: "2027-02-02",
    rows: ["LIS1,P-3,cancel,,,,,", "LIS1,P-1,change,235.83,0,,,"],
    outcome: :report(february_2),
  },
  Case { night: "2027-02-03", rows: ["LIS1,P-2,change,0.00,0,,,"], outcome: :report(february_3) },
]

test "stays are changed, and every night then repeats and reconciles as it was" with scenarios {
  with_tool(() => {
    write_file("rates", rates_header + rates)
    write_file("prices", prices_header + prices)
    expect_outcomes(cases)
    file = read_file("books/2027-02-02/LIS1.rev") else panic("it was exported")
    expect file.lines().has(`D20270130P-1         ROOM0600000000J000000}`)
  })
}

const january_30 = """
  LIS1 2027-01-30: the old reader accepts 11 records.
               gross       VAT  old gross   old VAT
    room   190356.19  10774.88   51529.99  14237.54
    meal    60084.67   6912.39       0.00      0.00
    spa        57.14     10.68       0.00      0.00
    total  250498.00  17697.95   51529.99  14237.54
    Postings with the old writer's bytes: 0
    Differences: 5, adding up to gross 198968.01, VAT 3460.41
      P-1: gross -382.08, VAT -19.97
        A package of 500.00 has room 89.62, meal 28.30 tonight, and 382.08 on later nights. The old writer books it all tonight as a room.
      P-2: gross -125.00, VAT -5.32
        A package of 250.00 has room 95.00, meal 30.00 tonight, and 125.00 on later nights. The old writer books it all tonight as a room.
      P-3: gross -232.96, VAT -4.20
        A package of 399.99 has room 83.52, meal 26.37, spa 57.14 tonight, and 232.96 on later nights. The old writer books it all tonight as a room.
      P-4: gross -291.95, VAT -16.53
        A package of 380.00 has room 88.05 tonight, and 291.95 on later nights. The old writer books it all tonight as a room.
      G-1: gross 200000.00, VAT 3506.43
        A package of 250000.00 has room 190000.00, meal 60000.00 tonight, and 0.00 on later nights. The old writer books it all tonight as a room.
        250000.00 is too large for one field. The old writer keeps only 50000.00.

  """

const january_31 = """
  LIS1 2027-01-31: the old reader accepts 7 records.
            gross    VAT  old gross  old VAT
    room   330.09  18.69       0.00     0.00
    meal    84.67   9.74       0.00     0.00
    spa      0.00   0.00       0.00     0.00
    total  414.76  28.43       0.00     0.00
    Postings with the old writer's bytes: 0
    Differences: 4, adding up to gross 414.76, VAT 28.43
      P-4: gross 61.95, VAT 3.51
        The price is changed from 380.00 to 150.00, with room 61.95 tonight, and 0.00 on later nights. The old writer hears of no changes.
      P-1: gross 117.92, VAT 8.33
        A package of 500.00 has room 89.62, meal 28.30 tonight, and 264.16 on later nights. The old writer booked it all on 2027-01-30.
      P-2: gross 125.00, VAT 8.83
        A package of 250.00 has room 95.00, meal 30.00 tonight, and 0.00 on later nights. The old writer booked it all on 2027-01-30.
      P-3: gross 109.89, VAT 7.76
        A package of 399.99 has room 83.52, meal 26.37 tonight, and 123.07 on later nights. The old writer booked it all on 2027-01-30.

  """

const february_1 = """
  LIS1 2027-02-01: the old reader accepts 11 records.
                gross        VAT  old gross  old VAT
    room   -151820.32   -8591.63     120.00     7.85
    meal    -47985.72   -5520.47       0.00     0.00
    spa        -15.87      -2.96       0.00     0.00
    total  -199821.91  -14115.06     120.00     7.85
    Postings with the old writer's bytes: 1
    Differences: 4, adding up to gross -199941.91, VAT -14122.91
      P-3: gross -76.92, VAT -7.28
        The price is changed from 399.99 to 200.00, with room -46.40, meal -14.65, spa -15.87 tonight, and 0.00 on later nights. The old writer hears of no changes.
      P-1: gross 0.00, VAT 0.00
        The price is changed from 500.00 to 235.84, with nothing tonight, and 0.00 on later nights. The old writer hears of no changes.
      P-2: gross 135.01, VAT 10.27
        The price is changed from 250.00 to 520.01, with room 106.08, meal 28.93 tonight, and 135.00 on later nights. The old writer hears of no changes.
      G-1: gross -200000.00, VAT -14125.90
        The price is changed from 250000.00 to 50000.00, with room -152000.00, meal -48000.00 tonight, and 0.00 on later nights. The old writer hears of no changes.

  """

const february_2 = """
  LIS1 2027-02-02: the old reader accepts 13 records.
            gross    VAT  old gross  old VAT
    room   -14.58   0.12    -399.99   -26.17
    meal    -9.16  -1.05       0.00     0.00
    spa    -41.27  -7.72       0.00     0.00
    total  -65.01  -8.65    -399.99   -26.17
    Postings with the old writer's bytes: 0
    Differences: 3, adding up to gross 334.98, VAT 17.52
      P-3: gross 199.99, VAT 7.25
        A canceled package of 399.99 reverses what was exported: room -120.64, meal -38.09, spa -41.27. The old writer reverses the whole price as a room.
        The room VAT is reversed at 6.00%, as first exported. Tonight's rate is 7.00%, and the old writer uses only tonight's rates.
        Its price was changed to 200.00 on 2027-02-01.
      P-1: gross -0.01, VAT 0.00
        The price is changed from 235.84 to 235.83, with room -0.01 tonight, and 0.00 on later nights. The old writer hears of no changes.
      P-2: gross 135.00, VAT 10.27
        A package of 250.00 has room 106.07, meal 28.93 tonight, and 0.00 on later nights. The old writer booked it all on 2027-01-30.
        Its price was changed to 520.01 on 2027-02-01.

  """

const february_3 = """
  LIS1 2027-02-03: the old reader accepts 8 records.
             gross     VAT  old gross  old VAT
    room   -402.15  -24.64       0.00     0.00
    meal   -117.86  -13.56       0.00     0.00
    spa       0.00    0.00       0.00     0.00
    total  -520.01  -38.20       0.00     0.00
    Postings with the old writer's bytes: 0
    Differences: 1, adding up to gross -520.01, VAT -38.20
      P-2: gross -520.01, VAT -38.20
        The price is changed from 520.01 to 0.00, with room -402.15, meal -117.86 tonight, and 0.00 on later nights. The old writer hears of no changes.

  """
