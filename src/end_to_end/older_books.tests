// Books that earlier versions of the program wrote.
import codec
import server/scenarios { CommandResult, remove_file, run_command, write_file }
import ./helpers {
  cancel_stay, deliver, details, expect_harmless_refusal, export_all, export_command, export_night,
  put_page, reconcile_command, stay, stops_fitting, try_export, unfinish, with_tool,
}

// The page for `old_stay` on January 8, as the program wrote it before there were changes.
const old_stay = "LIS1,P-1,package,300000,2,1,0,1"

const old_page = "8d730b69825b58bf79195a51822b0897f0195a51a103511b527eabed444c495331838705a48cf4b3"
  + "19580219140519fc08a104af2eb6921ba913eec0b0eda305e432c166bf795e8df3cd1958021a15a3"
  + "08195a51c087051a7f96981958021a38ba01195a51c087051a81841e19fc081a9f1e11195a51c0f4"
  + "b31a808d5b43502d3185d2512a8cdeace4e083e6195a5100c1c0ba859414bb286e4ebee822eb0001"
  + "1b80c3c9010102a305e432c166bf795e8df3cd1958021a15a308195a51c087051a7f96981958021a"
  + "38ba01195a51c087051a81841e19fc081a9f1e11195a51c0f4b31a808d5ba103bf795e8df3cd195b"
  + "51c087051a001bb7"

test "a package in books from before there were changes can be changed" with scenarios {
  with_tool(() => {
    write_file("books/journal/2027-01-08", codec.from_hex(old_page) else panic("it's hex"))
    expect try_export(8, [old_stay]).exit_code == 0
    expect details(8) == [
      `D20270108P-1         ROOM0600999999I056603G`,
      `D20270108P-1         ROOM0600200000A011320H`,
      `D20270108P-1         SPA 2300600000{112195A`,
    ]

    // The room's two records are one piece, so it gets one refund.
    export_night(9, ["LIS1,P-1,change,179700,0,,,"])
    expect details(9) == [
      `D20270108P-1         ROOM0600002000}000113K`,
      `D20270108P-1         SPA 2300001000}000187}`,
    ]
  })
}

// The page for `free_stay` on January 8, as the program wrote it when every piece had a record.
const free_stay = "LIS1,P-1,package,0,3,1,3,0"

const page_with_zeros = "9fd07f51825b58bf79195a51822b0897f0195a51a103511b527eabed444c495331838705"
  + "a48cf4b319580219140519fc08a104af2eb6921ba913eec0b0eda205e432c166bf795e8df3cd1958"
  + "0200195a51c087050019140500195a51c0a48c0043502d3186d2512a8cdeace4e051e283e6195a51"
  + "00c1c0ba859414bb286e4ebee822eb0300000103a205e432c166bf795e8df3cd19580200195a51c0"
  + "87050019140500195a51c0a48c00e0a403bf795e8df3cd195b51c0870500195b51c0a48c00195c51"
  + "c0870500195c51c0a48c00"

const zeros: List<Text> = [
  `D20270108P-1         ROOM0600000000{000000{`,
  `D20270108P-1         MEAL1300000000{000000{`,
]

const report_with_zeros = """
  LIS1 2027-01-08: the old reader accepts 2 records.
           gross   VAT  old gross  old VAT
    room    0.00  0.00       0.00     0.00
    meal    0.00  0.00       0.00     0.00
    spa     0.00  0.00       0.00     0.00
    total   0.00  0.00       0.00     0.00
    Postings with the old writer's bytes: 0
    Differences: 1, adding up to gross 0.00, VAT 0.00
      P-1: gross 0.00, VAT 0.00
        A package of 0.00 has room 0.00, meal 0.00 tonight, and 0.00 on later nights. The old writer books it all tonight as a room.

  """

test "records of 0.00 in older books are repeated and reversed, but their stay gets no more"
    with scenarios {
  with_tool(() => {
    page = codec.from_hex(page_with_zeros) else panic("it's hex")
    write_file("books/journal/2027-01-08" + each("", ".unfinished"), page)
    expect try_export(8, [free_stay]).stdout == report_with_zeros and details(8) == zeros
    expect try_export(9, []).stdout.ends_with("Differences: none\n") and details(9).is_empty()
    export_night(10, [cancel_stay])
    expect details(10) == zeros
    expect run_command(reconcile_command(8)) == CommandResult { stdout: report_with_zeros }
  })
}

// The page for `stay` on January 8, as the program wrote it for rates of 0.06, 0.13 and 0.23.
const page_with_fractions = "b1434e8a825b58bf79195a51822b0897f0195a51a103511b527eabed444c49533183"
  + "8705a48cf4b3060d17a104af2eb6921ba913eec0b0eda205e432c166bf795e8df3cd0604195a51c0"
  + "8705194c1d1709195a51c0f4b319a60e43502d3186d2512a8cdeace4e051e283e6195a5100c1c0ba"
  + "859414bb286e4ebee822eb00021930750103a205e432c166bf795e8df3cd0604195a51c08705194c"
  + "1d1709195a51c0f4b319a60ee0a303bf795e8df3cd195b51c08705194c1d195b51c0f4b319a60e19"
  + "5c51c08705194c1d"

test "what went out at a rate below 1% is still repeated, reversed and credited at it"
    with scenarios {
  with_tool(() => {
    page = codec.from_hex(page_with_fractions) else panic("it's hex")
    write_file("books/journal/2027-01-08", page)
    expect try_export(8, [stay]).exit_code == 0
    expect details(8) == [
      `D20270108P-1         ROOM0006000750{000000D`,
      `D20270108P-1         SPA 0023000375{000000I`,
    ]

    export_night(9, [each(cancel_stay, "LIS1,P-1,change,0,0,,,")])
    expect details(9) == [
      `D20270108P-1         ROOM0006000750}000000M`,
      `D20270108P-1         SPA 0023000375}000000R`,
    ]
  })
}

test "an earlier version's page is taken as it is, and can't be swapped after the next night"
    with scenarios {
  with_tool(() => {
    own = codec.from_hex(old_page) else panic("it's hex")
    put_page(8, own)
    write_file("books/latest", "2027-01-08")
    export_night(9, [])
    put_page(8, codec.from_hex(page_with_zeros) else panic("it's hex"))
    expect_harmless_refusal(export_command(10, []), stops_fitting(8))
    put_page(8, own)
    export_night(10, [])
  })
}

test "an earlier version's night that was interrupted before its date was noted can be finished"
    with scenarios {
  with_tool(() => {
    export_all("books", [[stay], []])
    remove_file("books/fingerprints")
    write_file("books/latest", "2027-01-08")
    unfinish(9)
    deliver(9)
    expect try_export(8, [stay]).exit_code == 0 and try_export(9, []).exit_code == 0
    export_night(10, [])
  })
}
