// How a galley is saved, for the other workers and for later runs.
import json { Json }
import ./galleys { Galley }
import ./pages { Page }
import ./reports { Report }

// A galley's file has three lines: a checksum, the report and the pages. Change this prefix along
// with their layout, or with how pages are set, and files from other versions will be made again.
// A new field needs no new prefix if its default is right for the older files.
const checksum_prefix = "galley-5 "

pub fn encode(galley: Galley) -> Text {
  body = "{json.encode(galley.report)}\n{json.encode(galley.pages)}\n"
  "{checksum_prefix}{reports.digest(body)}\n{body}"
}

// Returns none if the file is damaged, as it may be after a power cut, or can't be used any more.
pub fn decode(file: [u8]) -> Galley? {
  (report, set) = try checked_lines(file)
  Galley { report: try usable_report(report), pages: decode_checked<List<Page>>(set) }
}

// Like `decode`, but saves the time of decoding the pages.
pub fn decode_report(file: [u8]) -> Report? { usable_report((try checked_lines(file)).0) }

// Earlier versions accepted terms that can't be seen. Laying the chapter out again reports them.
fn usable_report(line: [u8]) -> Report? {
  report = decode_checked<Report>(line)
  if report.marks.any(place => place.mark.is_empty()) { none } else { report }
}

fn checked_lines(file: [u8]) -> ([u8], [u8])? {
  (checksum, some(body)) = file.cut('\n') else return none
  if checksum != "{checksum_prefix}{reports.digest(body)}".bytes { return none }
  (report, set) = body.cut('\n')
  (report, try set)
}

fn decode_checked<T: Json + Owned>(line: [u8]) -> T {
  json.decode<T>(line) catch _ { panic("a file with the right checksum came from encode") }
}
