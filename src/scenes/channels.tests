// Channels that share a start each count once, even dead ones that sound alike.
import server/scenarios { write_file }
import ../samples { sea_wav, wav }
import ./bay {
  Row, is_in_bay, recount, rename, rows, stamp, stuck_wav, thin_to, total_weight, with_bay,
}

fn channel(name: Str) -> Text { "a/{name}_{stamp(0)}.wav" }

// Thins three channels with one start to two, and returns the survivors.
fn two_of_three_channels(sound: fn(Int) -> List<u8>) -> List<Row> {
  for number in 0..3 { write_file("bay/{channel("ch{number}")}", sound(number)) }
  expect thin_to("200B").stdout.ends_with("3 new, 1 to remove (100 B)\n1 removed\n")
  rows()
}

test "survivors that swap names take their weights along" with scenarios {
  with_bay(() => {
    [first, second] = two_of_three_channels(number => sea_wav(number)) else panic("two survive")
    rename(first.path, "spare")
    rename(second.path, first.path)
    rename("spare", second.path)
    expect recount("200B") == ""
    expect rows() == [Row { ..first, path: second.path }, Row { ..second, path: first.path }]
  })
}

test "a survivor that's renamed to a removed recording's path stays" with scenarios {
  with_bay(() => {
    [first, second] = two_of_three_channels(number => sea_wav(number)) else panic("two survive")
    freed = ["ch0", "ch1", "ch2"].map(channel).first_where(path => not is_in_bay(path))
      else panic("one was removed")
    protected = each(false, true)
    if protected {
      write_file("events.csv", "start,end\n2026-01-01T00:00:00Z,\n")
    }

    rename(first.path, freed)
    for _ in 0..2 {
      _ = recount("200B")
      expect rows() == [Row { ..first, path: freed, protected }, Row { ..second, protected }]
      expect total_weight() == 3
    }
  })
}

test "dead channels that sound alike each keep their own weight when they're renamed"
    with scenarios {
  with_bay(() => {
    sound = each(wav(56), sea_wav(0))
    before = two_of_three_channels(_ => sound)
    after = before.map(row => Row { ..row, path: row.path.replace("a/", "a/site{row.weight}_") })
    for at, row in before { rename(row.path, after[at].path) }
    expect recount("200B") == "" and rows() == after
  })
}

test "a silent channel that arrives late is counted, whether its twin was kept or removed"
    with scenarios {
  with_bay(() => {
    write_file("bay/a/.late", wav(56))
    _ = two_of_three_channels(_ => wav(56))
    rename("a/.late", channel("ch3"))
    expect thin_to("1kB").stderr == "" and total_weight() == 4
  })
}

test "two hydrophones that are stuck at one 16-bit level count as two" with scenarios {
  with_bay(() => {
    for folder in ["north", "south"] {
      write_file("bay/{folder}/{stamp(0)}.wav", stuck_wav([0xff, 0x7f]))
    }

    expect thin_to("1kB").stderr == "" and total_weight() == 2
  })
}

// One sample of each channel, up to eight channels of 32 bits.
type Frame = List<u8> where 1 <= it.size <= 32

test "dead channels count once each, whatever they're stuck at and whenever they arrive" (
  frame: Frame,
) with scenarios {
  with_bay(() => {
    for hydrophone in ["north/", "south/", "north/deep_"] {
      write_file("bay/{hydrophone}{stamp(0)}.wav", stuck_wav(frame))
      expect thin_to("1kB").stderr == ""
    }

    rename("north/{stamp(0)}.wav", "site1_{stamp(0)}.wav")
    expect recount("1kB") == "" and total_weight() == 3
  })
}
