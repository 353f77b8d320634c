import ./board { assuming, board_of, labeled, reported }
import ./reports { Assumption, Report }
import ./slots { Slot }

test "a stale chapter only has to be reflowed if a reference needs other room" {
  // Page 9 has grown a digit, and page 3 hasn't.
  citing = Report { ..reported(1, 2), assumptions: [assuming("x", 9)] }
  view =
    board_of([citing, labeled("x", 8, 7), Report { ..citing, assumptions: [assuming("y", 3)] }])
  expect next_job(view, 0, "") == Job { position: 0, reason: :target_moved("x") }
  expect next_job(view, 1, "") is none and view.jobs().size == 3

  // An edit gives back any reserved room.
  expect next_job(view, 1, "edited") == Job { position: 1, reason: :moved }
}

test "a \{where:NAME} that moves along with its label needs no other room" {
  opposite = Assumption {
    ..assuming("x", 2, serial: 0),
    slot: Slot { width: 8 },
    printed_on: Folio { number: 3, numerals: :arabic },
  }

  citing = Report { ..reported(3, 2), assumptions: [opposite] }
  expect next_job(board_of([labeled("x", 4, 3), citing]), 0, "") is none
  expect next_job(board_of([labeled("x", 4, 2), citing]), 0, "")?.position == 1
}
