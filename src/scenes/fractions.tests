// Values that aren't whole numbers, in a --split-by range.
import server/scenarios { CommandResult, Peers, run_command }
import ./shop { Shop }
import ./steps { exported, saved_account, with_shop }
import ./stock { PageSize, import_ids, one_second, small }

with scenarios, Peers = Shop {}

// There are 3,000, and each one's score is its id modulo 100, but for customer 5's.
fn import_scores(odd_score: F64) {
  import_ids(1, 3000)
  for edit row in Peers.rows {
    row.score = if row.id == 5 { odd_score } else { F64(row.id % 100) }
  }
}

// The customers from 1 on, all created at one instant, with these scores.
fn import_with_scores(scores: [F64]) {
  import_ids(1, scores.size)
  for at, score in scores { Peers.rows[at].score = score }
}

type Halves = Int where -5 <= it <= 7
type Scores = List<Halves> where 4 <= it.size <= 16

test "a fraction in a range costs only its own customer, as a value outside the range does" {
  set_time_limit(120s)
  with_shop(() => {
    import_scores(each(7.5, 50.5, 500.0))
    run = run_command("out --split-by score:0..100")
    expect run.exit_code == 1 and exported() == Peers.rows.filter(row => row.id != 5)
    expect saved_account().windows.all(entry => entry.status != :failed)
    expect run.stdout.contains("its pieces don't add up")
  })
}

test "a customer with a fraction is kept if an earlier reading had them" {
  set_time_limit(120s)
  with_shop(() => {
    import_scores(each(7.5, 50.5))
    expect run_command("old").exit_code == 1 and exported("old") == Peers.rows[..1000]
    expect run_command("out --resume old --split-by score:0..100").exit_code == 1
    expect exported() == Peers.rows
  })
}

test "a crowded instant has just those whose value was given, whatever the others have" (
  scores: Scores,
  page_size: PageSize,
) {
  set_time_limit(120s)
  with_shop(() => {
    import_ids(1, scores.size)
    for at, halves in scores { Peers.rows[at].score = F64(halves) / 2.0 }
    fields = "--split-by score:-2..3 --split-by id:1..16"
    run = run_command("out {one_second} {fields} --cap 4 --page-size {page_size} --passes 1")

    given = Peers.rows.filter(row => scores[row.id - 1] is -4 | -2 | 0 | 2 | 4 | 6)
    expect exported() == given and saved_account().windows.all(entry => entry.status != :failed)
    expect run.exit_code == if given.size == scores.size { 0 } else { 1 }
    expect run.stdout.contains("its pieces don't add up") == (given.size < scores.size)
  })
}

test "a crowd is split though all that the cap lets through have fractions" {
  with_shop(() => {
    import_ids(1, 6)
    for edit row in Peers.rows {
      row.score = if row.id <= 4 { 0.5 } else { 2.0 }
    }

    expect run_command("out {small} --split-by score:0..3 --passes 1").exit_code == 1
    expect exported() == Peers.rows[4..]
  })
}

test "a fraction and a bad record each have their own reason, and only the fraction is kept" {
  with_shop(() => {
    import_with_scores([0.5, 0.0, 1.0, 2.0, 3.0, 3.0])
    Peers.sent_as[6] = concat([`{"id":null,"created":1600000000,"score":3}`])
    expect run_command("old {one_second} --cap 4 --passes 1").exit_code == 1
    expect exported("old") == Peers.rows[..4]

    instant = "2020-09-13T12:26:40Z to 2020-09-13T12:26:41Z"
    expect run_command("out --resume old --split-by score:0..3 --passes 1") == CommandResult {
      exit_code: 1,
      stdout: "INCOMPLETE: exported 5 records.\n"
        + "1 record was reused from the earlier export.\n"
        + "Window 1 ({instant}): its pieces don't add up to the server's count (5 of 6)\n"
        + "Window 3 ({instant}, score:0..1): its pages don't match the server's count (2 of 3): "
        + "a record had a fraction, and a --split-by range only has whole numbers\n"
        + "Window 4 ({instant}, score:2..3): its pages don't match the server's count (2 of 3): "
        + "a record had no usable id, and was left out\n",
    }

    expect exported() == Peers.rows[..5]
  })
}

test "a whole number that's a string with a point fails its search" {
  with_shop(() => {
    import_with_scores([1.0, 2.0, 3.0, 0.0, 1.0, 2.0])
    Peers.sent_as[6] = concat([`{"id":6,"created":1600000000,"score":"2.0"}`])
    expect run_command("out {one_second} --cap 4 --passes 1 --split-by score:0..3").exit_code == 1
    expect exported() == Peers.rows[..5]

    [failed] = saved_account().windows.filter(entry => entry.error is not none)
      else panic("one window should be at fault")
    expect failed.filters == ["score:2..3"]
    expect failed.error?.ends_with(`"items[2].score": isn't what was searched for`) == true
  })
}
