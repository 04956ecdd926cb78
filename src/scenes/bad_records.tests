// Records that have no usable id, or aren't UTF-8.
import codec
import server/scenarios { Peers, read_file_bytes, run_command }
import ./shop { Row, Shop, twist }
import ./steps { exported, saved_account, with_shop }
import ./stock { PageSize, fill_shop, import_ids, spoil }

with scenarios, Peers = Shop {}

// `odd_name` is sound, and has the characters that might be put in place of a bad byte.
type Damage = sound | odd_name | no_id(BadId) | not_utf8(BadBytes, Place)

table BadId | member: Str {
  missing   | `"uuid":1`
  null      | `"id":null`
  empty     | `"id":""`
  flag      | `"id":true`
  list      | `"id":[1]`
}

table BadBytes | hex: Str {
  latin1       | "e9"
  cut_short    | "f09f98"
  overlong     | "c0af"
  surrogate    | "eda080"
}

type Place = in_id | in_value | in_name | in_repeated_name | deep_inside

fn Damage.members(self, id: Int) -> List<u8> {
  sound_id = "\"id\":{id}"
  match self {
    :sound => concat([sound_id])
    :odd_name => concat([sound_id, `,"name":"é¿¡�\ufffd"`])
    :no_id(bad) => concat([bad.member])
    :not_utf8(bad, place) => {
      text = concat([`"`, codec.from_hex(bad.hex) else panic("not hex"), `"`])
      match place {
        :in_id => concat([`"id":`, text])
        :in_value => concat([sound_id, `,"name":`, text])
        :in_name => concat([sound_id, ",", text, ":1"])
        :in_repeated_name => concat([sound_id, `,"name":`, text, `,"name":"Ann"`])
        :deep_inside => concat([sound_id, `,"notes":`, "[".repeat(300), text, "]".repeat(300)])
      }
    }
  }
}

test "a record with no usable id is left out, and its window says so" {
  with_shop(() => {
    fill_shop(3000)
    spoil(18, each(`"id":null`, `"name":"Ann"`, `"id":""`, `"id":{}`))
    run = run_command("out")
    expect run.exit_code == 1 and exported() == Peers.rows.filter(row => row.id != 18)

    [short] = saved_account().windows.filter(entry => entry.error is not none)
      else panic("one window should be at fault")
    expect short.since.to_parts().0 <= 1_600_000_018 < short.until.to_parts().0
    expect short.error == "a record had no usable id, and was left out"
    expect run.stdout
      == "INCOMPLETE: exported 2,999 records.\n"
        + "Window {short.number} ({short.since} to {short.until}): its pages don't match the "
        + "server's count ({short.distinct_records} of {short.distinct_records + 1}): "
        + "a record had no usable id, and was left out\n"
  })
}

test "a record that isn't UTF-8 is left out, and its window says so" {
  with_shop(() => {
    fill_shop(3000)
    spoil(18, concat([`"id":18,"name":"Ren`, [0xE9], `"`]))
    run = run_command("out")
    expect run.exit_code == 1 and exported() == Peers.rows.filter(row => row.id != 18)
    expect read_file_bytes("out/customers.jsonl")?.utf8() is not none
    expect run.stdout.ends_with("): a record wasn't UTF-8, and was left out\n")
  })
}

test "a bad record costs nobody else at the start, at the end, or where two pages meet" {
  with_shop(() => {
    fill_shop(900)
    bad = [1, 100, 900]
    for id in bad { spoil(id, `"id":null`) }
    expect run_command("out").exit_code == 1
    expect exported() == Peers.rows.filter(row => not bad.has(row.id))
  })
}

test "a whole page of bad records costs nobody else" {
  with_shop(() => {
    fill_shop(3000)
    for id in 1..=150 { spoil(id, `"id":null`) }
    expect run_command("out").exit_code == 1 and exported() == Peers.rows[150..]
  })
}

test "bad records cost only themselves, wherever they fall, and each reason is given" (
  damages: List<Damage>,
  page_size: PageSize,
) {
  with_shop(() => {
    fill_shop(damages.size)
    for at, damage in damages { spoil(at + 1, damage.members(at + 1)) }
    run = run_command("out --cap 6 --page-size {page_size} --passes 1")

    sound = Peers.rows.filter(row => damages[row.id - 1] is :sound | :odd_name)
    expect run.exit_code == if sound.size == damages.size { 0 } else { 1 }
    expect exported() == sound
    expect run.stdout.contains("no usable id") == damages.any(damage => damage is :no_id(_))
    expect run.stdout.contains("UTF-8") == damages.any(damage => damage is :not_utf8(_, _))
  })
}

test "a range that misses a customer keeps them and says so, though a null id is taken for 0" {
  with_shop(() => {
    import_ids(0, 1200)
    spoil(0, `"id":null`)
    Peers.rows.insert(1, Row { id: 5000, created: 1_600_000_000 })
    expect run_command("old --passes 1").exit_code == 1
    expect exported("old").size == 999 and exported("old").last()?.id == 5000

    run = run_command("out --resume old --split-by id:0..2000")
    expect run.exit_code == 1 and exported().size == 1201 and exported().last()?.id == 5000
    expect run.stdout.contains(
      "12:26:41Z): its pieces don't add up to the server's count (1201 of 1202)"
    )

    // A range that has everyone is only short of the bad record, so it drops a deleted customer.
    _ = Peers.rows.pop()
    wider = run_command("all --resume out --split-by id:0..9999")
    expect exported("all") == Peers.rows[2..] + [Peers.rows[1]]
    expect not wider.stdout.contains("add up") and wider.stdout.count("no usable id") == 1
  })
}

// README.md gives this as a limit.
test "a bad record that's counted twice stands in for a customer, until the next resume" {
  with_shop(() => {
    fill_shop(300)
    spoil(1, `"id":null`)
    sound = copy Peers.rows[1..]
    expect run_command("a --passes 1").exit_code == 1 and exported("a") == sound

    twist(:once, :after(100), :reorder(to_front: 250, to_back: 1))
    expect run_command("b --resume a --passes 1").exit_code == 1
    expect exported("b") == sound.filter(row => row.id != 250)

    expect run_command("c --resume b --passes 1").exit_code == 1 and exported("c") == sound
  })
}
