// A night's files, ready to go out.
import ./nights { Night }
import ./reconciliation { reconcile }
import ./report { report }
import ./terms { Hotel }

pub data HotelFile { hotel: Hotel, contents: Text }

// Only `Batch.new` can make one, so files that haven't been reconciled can't be saved.
pub type Batch {
  pub readonly night: Night,
  pub readonly files: List<HotelFile>,
  pub readonly report: Text,
}

pub data Unreconciled { hotel: Hotel, reason: Text }

pub fn Batch.new(take night: Night) -> Batch {
  var files = List<HotelFile>(), reports = List<Text>()
  for sheet in night.sheets {
    hotel = sheet.hotel
    contents = sheet.file(night.date) catch _ {
      fail Unreconciled { hotel, reason: "a file can't hold more than 999,999 records" }
    }

    reconciliation = reconcile(sheet, night.date, contents) catch e {
      fail Unreconciled { hotel, reason: "{e}" }
    }

    files.push(HotelFile { hotel, contents })
    reports.push(report(reconciliation))
  }

  Batch { night, files, report: reports.join("\n") }
}
