// Workers that race or are killed, edits that are saved meanwhile, and failing disks.
import server/scenarios { read_file, run_command, write_file }
import /src/main {
  edit_during, galley_file, linked_chapters, published, run_workers, with_linked_book, work,
  work_despite_kills, write_chapters,
}
import /src/proofreader { proofread }

test "workers that race all agree, and just one of them publishes" with scenarios {
  with_linked_book(() => {
    runs = simulate(only: [], () => run_workers(3))
    expect runs.all(ran => ran.exit_code == 0 and ran.stdout.contains("settled"))
    expect runs.sum(ran => ran.stdout.count("published")) == 1
    expect runs.sum(ran => ran.stdout.count("it's new")) == 3
    proofread(published(), linked_chapters(0), 2)
  })
}

test "an edit that's saved before the book is written is never missed" with scenarios {
  with_linked_book(() => {
    (_, saved) = edit_during(work, "a", linked_chapters(8)[0])
    if saved is not :before_publishing { _ = work() }
    proofread(published(), linked_chapters(if saved is :not_at_all { 0 } else { 8 }), 2)
  })
}

test "a worker that's killed at any point leaves its chapter to another" with scenarios {
  with_linked_book(() => {
    _ = work_despite_kills()
    proofread(published(), linked_chapters(0), 2)
  })
}

test "build settles the book, even if its helpers are killed" with scenarios {
  with_linked_book(() => {
    ran = simulate(only: [:process_crash], () => run_command("build bk --workers 3"))
    if ran.exit_code == 137 { return }  // It was killed itself.
    expect ran.exit_code == 0 and ran.stdout.count("settled") == 1
    proofread(published(), linked_chapters(0), 2)
  })
}

test "whatever fails, the book is the old or the new, and the next run finishes" with scenarios {
  with_linked_book(() => {
    _ = work()
    before = published()
    write_chapters(linked_chapters(8))
    ran = simulate(() => run_command("work bk"))
    if ran.exit_code == 0 or published() != before { proofread(published(), linked_chapters(8), 2) }
    expect ["a", "b", "c"].map(name => read_file("bk/{name}") else "") == linked_chapters(8)

    _ = work()
    proofread(published(), linked_chapters(8), 2)
  })
}

test "a galley that's damaged or lost is made again" with scenarios {
  with_linked_book(() => {
    _ = work()
    galley = galley_file("b")
    saved = read_file(galley) else panic("it was posted")
    write_file(galley, each("", saved.first_bytes(saved.size - 9), saved.replace("START", "SMART")))
    expect work()[0] == "laid out b on 2 pages (it's new)"
    proofread(published(), linked_chapters(0), 2)
  })
}
