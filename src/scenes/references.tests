// Labels and {page:NAME}, and whole books of random text.
import server/scenarios { write_file }
import /src/main {
  published, run_workers, with_book, with_linked_book, work, write_chapters, write_contents,
}
import /src/proofreader { citation, pointer, proofread, target }
import /src/samples { filler, flipping_text }

type Name = x | y | z
type Fragment = word(WordSize) | lines(LineCount) | cite(Name) | point(Name) | paragraph
type WordSize = Int where 1 <= it <= 20
type LineCount = Int where 0 <= it <= 6
data Draft { before_label: Fragments, after_label: Fragments }
type Fragments = List<Fragment> where it.size <= 12
type FrontCount = Int where 0 <= it <= 2

fn text_of(fragments: Fragments) -> Text {
  fragments
    .map(fragment => match fragment {
      :word(size) => "{"w".repeat(size)} "
      :lines(count) => filler(count)
      :cite(name) => citation(name.name)
      :point(name) => pointer(name.name)
      :paragraph => "\n\n"
    })
    .join("")
}

test "a no-break space after a label doesn't keep it from its heading" with scenarios {
  with_book(() => {
    write_contents(`"chapters": ["a"]`)
    write_file("bk/a", "Go to \{page:x}.\n\n\{label:x}\u{a0}\n\n# Floods\nWater")
    _ = work()
    expect published().split('\u{c}').map(page => page.words().list().join(" "))
      == ["Go to 2. 1", "Floods ====== Water 2"]
  })
}

test "a reference that keeps flipping gets extra room, and the book settles" with scenarios {
  with_book(() => {
    write_contents(`"front": ["a"], "chapters": ["b"]`)
    write_file("bk/a", flipping_text())
    expect work().last_items(2) == [
      `a: {page:x} kept flipping, so 4 columns are reserved for ix`,
      "settled: 2 chapters on 12 pages, in bk/layout/book.txt",
    ]
    expect work().size == 2
  })
}

test "a reference that flips between chapters settles, whoever lays them out" with scenarios {
  with_linked_book(() => {
    // With "viii" the first chapter runs on to a third sheet, which moves the label to page x.
    texts = [
      "START abcdefghi {citation("y")}\n{filler(15)}",
      "START\n{filler(11)}{target("y")}",
      "START",
    ]
    write_chapters(texts)
    runs = simulate(only: [], () => run_workers(2))
    expect runs.all(
      ran => ran.exit_code == 0 and ran.stdout.contains("4 columns are reserved for x")
    )
    proofread(published(), texts, 2)
  })
}

test "any book settles correctly, and again after it's rewritten" (
  first: [Draft; 3],
  second: [Draft; 3],
  front_count: FrontCount,
) with scenarios {
  with_book(() => {
    names = [`"a"`, `"b"`, `"c"`]
    write_contents(
      "\"front\": [{names[..front_count].join(",")}], \"chapters\": [{names[front_count..].join(",")}]"
    )
    for drafts in [first, second] {
      texts = List.filled_by(3, i => {
        "START {text_of(drafts[i].before_label)}{target(Name.all[i].name)}{text_of(drafts[i].after_label)}"
      })

      write_chapters(texts)
      expect run_workers(2).all(ran => ran.exit_code == 0)
      proofread(published(), texts, front_count)
    }
  })
}
