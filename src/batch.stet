// A night's files, ready to go out.
import time { Date }
import ./nights { Night, Sheet }
import ./reconciliation { reconcile }
import ./report { report }
import ./terms { Hotel }

pub data HotelFile { hotel: Hotel, contents: Text }

// Only `Batch.new` can make one, so files that haven't been reconciled can't be saved.
pub type Batch {
  pub readonly night: Night,
  pub readonly files: List<HotelFile>,
  pub readonly report: Text,
}

pub data Unreconciled { hotel: Hotel, reason: Text }

pub fn Batch.new(take night: Night) -> Batch {
  var files = List<HotelFile>(), reports = List<Text>()
  for sheet in night.sheets {
    hotel = sheet.hotel
    contents = sheet.file(night.date) catch _ {
      fail Unreconciled { hotel, reason: "a file can't hold more than 999,999 records" }
    }

    reports.push(report_on(sheet, night.date, contents))
    files.push(HotelFile { hotel, contents })
  }

  Batch { night, files, report: reports.join("\n") }
}

pub fn report_on(sheet: Sheet, date: Date, file: [u8]) -> Text {
  report(reconcile(sheet, date, file)) catch e {
    fail Unreconciled { hotel: sheet.hotel, reason: "{e}" }
  }
}
