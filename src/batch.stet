// A night's files, ready to go out.
import time { Date }
import ./layout
import ./nights { Night, Sheet, details_of }
import ./reconciliation { reconcile }
import ./report { report }
import ./terms { Hotel }

pub data HotelFile { hotel: Hotel, contents: Text }

// Only `Batch.new` can make one, so files that haven't been reconciled can't be saved.
pub type Batch {
  pub readonly night: Night,
  pub readonly files: List<HotelFile>,
  pub readonly report: Text,
}
  // Each hotel has one file, which reads back as its own sheet.
  claim @files.size == @night.sheets.size and every i, sheet in @night.sheets {
    @files[i].hotel == sheet.hotel
      and layout.is_file(@files[i].contents, sheet.hotel, @night.date, details_of(sheet.entries))
  }

pub data Unreconciled { hotel: Hotel, reason: Text }

pub fn Batch.new(take night: Night) -> Batch {
  claim if succeeds { result.night == night }
  claim if succeeds {
    every i, sheet in night.sheets {
      reconcile(sheet, night.date, result.files[i].contents) returned _
    }
  }

  var files = List<HotelFile>(), reports = List<Text>()
  for done, sheet in night.sheets {
    invariant files.size == done and every i in 0..done {
      files[i].hotel == night.sheets[i].hotel
        and layout.is_file(
          files[i].contents,
          night.sheets[i].hotel,
          night.date,
          details_of(night.sheets[i].entries),
        )
    }

    hotel = sheet.hotel
    contents = sheet.file(night.date) catch _ {
      fail Unreconciled { hotel, reason: "a file can't hold more than 999,999 records" }
    }

    reports.push(report_on(sheet, night.date, contents))
    files.push(HotelFile { hotel, contents })
  }

  Batch { night, files, report: reports.join("\n") }
}

pub fn report_on(sheet: Sheet, date: Date, file: [u8]) -> Text {
  report(reconcile(sheet, date, file)) catch e {
    fail Unreconciled { hotel: sheet.hotel, reason: "{e}" }
  }
}
