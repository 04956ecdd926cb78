import system { FakeDisk }
import unix
import ./census { Census }
import ./coverage { Record }
import ./samples { window }

with Fs, Disk, FileInfo, FileControl = FakeDisk.new(), Process = unix.FakeProcess.new()

const fields: List<Field> = [Field { name: "plan", values: :listed(["free", "team"]) }]

// Each id is given as JSON.
fn records_of(ids: [Str], created: Int = 7) -> Records {
  Map.of(ids, id => service.read_exported("\{\"id\":{id},\"created\":{created}}") else panic("bad"))
}

// It has every kind of window, and customer 2 is in two of them.
fn sample() -> Export {
  free = Coverage.new(window([7], 0, 0), 3, :pages(records_of(["1", "2"])), Doubts {
    left_out: [:no_id],
  })

  team = Coverage.new(window([7], 1, 1), 2, :pages(records_of(["2", `"a\nb"`])))
  plans = Coverage.new(window([7], 0, 1), 4, :pieces([free, team]))
  instant = Coverage.new(window([], 7, 7), 5, :pieces([plans]), Doubts {
    was_steady: false,
    carried: records_of(["1.50"]),
  })

  unread = Coverage.new(window([], 8, 8), none, :pages(Records()), Doubts {
    error: "no\nanswer",
    carried: records_of(["9"], 8),
  })

  Export {
    run: Run {
      address: Fingerprint.of("https://shop.example"),
      dates: Span { first: 7, last: 8 },
      is_for_everyone: false,
      cap: 4,
      fields,
    },
    found: Coverage.new(window([], 7, 8), 6, :pieces([instant, unread])),
  }
}

fn save(export: Export) {
  account = Account.new(export.found, fields, export.run.cap, Census {})
  file_trees.save_tree_with(
    "old",
    system.TreeOptions { max_total_bytes: Size.largest() },
    tree => write(edit tree, export.found, account, export.run),
  )
}

test "an export reads back as it was saved" {
  export = sample()
  save(export)
  expect read("old") == export
}

test "a file that's cut short, or has a byte changed or added anywhere, is refused" {
  save(sample())
  name = each(records_file, account_file, state_file)
  whole = io.read("old/{name}")
  for at in 0..whole.size {
    var edited = copy whole
    edited[at] ^= 1
    for damaged in [copy whole[..at], edited, concat([whole[..at + 1], "\r", whole[at + 1..]])] {
      Fs.write_file("old/{name}", damaged)
      expect read("old") fails Refusal { reason } and reason.contains(name)
    }
  }
}

test "a fingerprint only matches its own address" {
  print = Fingerprint.of("https://shop.example/?key=a")
  expect print.matches("https://shop.example/?key=a")
  expect not print.matches("https://shop.example/?key=b")
}
