import ./galleys { attempts }

test "a galley's file reads back, and any damage to it is noticed" (position: u16, new_byte: u8?) {
  galley = attempts(`é "a" {label:x} {page:x} {page:nowhere} {index:a b!c}`, :roman)[1]
  file = encode(galley).into_bytes()
  expect decode(file) == galley and decode_report(file) == galley.report

  var damaged = copy file
  index = Int(position) % file.size
  if new_byte is some(byte) { damaged[index] = byte } else { damaged.truncate(index) }
  if damaged != file {
    expect decode(damaged) is none and decode_report(damaged) is none
  }
}

test "a report from before there were index marks still reads" {
  report = attempts("a", :arabic)[0].report
  body = "\{\"source\":\"{report.source}\","
    + `"format":{"width":20,"lines":4,"numerals":"arabic"},"first_page":1,"assumptions":[],`
    + "\"page_count\":2,\"places\":[],\"edition\":\"first\"}\n[]\n"
  expect decode_report("galley-5 {reports.digest(body)}\n{body}") == report
}

test "a galley that an earlier version made for a term that can't be seen isn't used" {
  var galley = copy attempts(`a{index:x}`, :arabic)[0]
  galley.report.marks[0].mark.written = each("\u{a0}", "x!\u{200b}")
  expect decode(encode(galley)) is none and decode_report(encode(galley)) is none
}
