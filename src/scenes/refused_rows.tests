// Rows that the service refuses.
import server/scenarios { Peers, read_file, set_peer, write_file }
import /src/fake_service { FakeService }
import /src/main { with_tool }
import ./helpers { account, buy, explained_gaps, gaps, purchases, set_buildings, set_one_basin }

with scenarios
with Peers = FakeService.new()

fn set_large_basin() {
  set_one_basin(500, 100)
  Peers.bill_full_price(pair_price: 1)
  Peers.memory = 50_000
  Peers.largest_request = 50_000
}

test "one refused building doesn't cost the rest of its basin" {
  set_time_limit(120s)
  with_tool(() => {
    set_large_basin()
    Peers.refused_rows = ["b17"]
    its_pairs = List.filled_by(100, at => "b17,s{at + 1},refused,can't place building b17")
    for _ in 0..2 {
      result = buy()
      expect result.exit_code == 1 and result.stdout.contains("49,900 counted, 100 missing")
      expect purchases() == "499,100,501.00" and Peers.started.size == 1
      expect explained_gaps() == its_pairs.join(" ")
    }

    corrected = (read_file("buildings.csv") else "").replace("b17,Avon,1", "b17,Avon,2")
    write_file("buildings.csv", corrected)
    Peers.refused_rows = []
    expect buy().exit_code == 0 and purchases() == "499,100,501.00 1,100,3.00"
  })
}

test "refused buildings and storms are all left out of one job" {
  set_time_limit(120s)
  with_tool(() => {
    set_large_basin()
    Peers.refused_rows = ["b1", "b500", "s1"]
    result = buy()
    expect result.exit_code == 1 and result.stdout.contains("49,302 counted, 698 missing")
    expect purchases() == "498,99,495.02" and gaps().count("refused") == 698
  })
}

test "a piece of which nothing is accepted is left after 30 quotes" {
  set_time_limit(120s)
  with_tool(() => {
    set_large_basin()
    Peers.refused_basin = "Avon"
    expect buy().exit_code == 1 and Peers.calls <= 30 and account() == ""
    expect (read_file("work/report/gaps.csv") else "").count(",refused,,no such basin\n") == 50_000
  })
}

test "whichever rows are refused, the rest is bought in one job, and each gap names its row" (
  is_building_refused: [Bool; 5],
  is_storm_refused: [Bool; 4],
  waits: Bool,
) {
  with_tool(() => {
    set_one_basin(5, 4)
    var expected_gaps = List<Text>()
    for b in 1..=5 {
      if is_building_refused[b - 1] { Peers.refused_rows.push("b{b}") }
      for s in 1..=4 {
        if is_storm_refused[s - 1] { Peers.refused_rows.push_unique("s{s}") }
        if is_building_refused[b - 1] {
          expected_gaps.push("b{b},s{s},refused,can't place building b{b}")
        } else if is_storm_refused[s - 1] {
          expected_gaps.push("b{b},s{s},refused,can't model storm s{s}")
        }
      }
    }

    (buildings, storms) =
      (is_building_refused.count(it => not it), is_storm_refused.count(it => not it))
    pairs = buildings * storms
    if not waits {
      _ = buy(options: "--wait 0s")
      expect Peers.started.size == min(pairs, 1)
    }

    for _ in 0..2 {
      expect buy().exit_code == if pairs == 20 { 0 } else { 1 }
      expect explained_gaps() == expected_gaps.join(" ")
      expect purchases() == if pairs == 0 { "" } else { "{buildings},{storms},{pairs + 1}.00" }
    }
  })
}

test "the search for refused rows gets past calls that fail" {
  with_tool(() => {
    set_one_basin(20, 4)
    Peers.refused_rows = ["b1", "b7", "b20", "s3"]
    set_peer("service", :flaky(33))
    expect buy(options: "--patience 1h --wait 2h").exit_code == 1 and purchases() == "17,3,52.00"
  })
}

test "an endless search for refused rows doesn't outlast the patience, or hold up other basins" {
  with_tool(() => {
    set_buildings("b1,Avon,1 b2,Avon,1 b3,Avon,1 b4,Tyne,200")
    Peers.refused_rows = ["b1"]
    Peers.hangs = [(:quote, "b3")]
    expect buy(options: "--patience 1m --wait 1h").exit_code == 4
    expect Peers.started == ["b4 x s1 s2"]
  })
}

test "whatever fails, looking for refused rows buys only the rest" {
  with_tool(() => {
    set_one_basin(2, 2)
    Peers.refused_rows = ["b1"]
    _ = simulate(() => buy(4, "--wait 0s"))
    expect buy(4).exit_code == 1 and gaps() == "b1,s1,refused b1,s2,refused"
    expect Peers.started == ["b2 x s1 s2"]
  })
}
