// Rows that run out of memory, or are too large to send.
import server/scenarios { Peers, read_file, wait, write_file }
import /src/fake_service { FakeService }
import /src/main { with_tool }
import ./helpers { buy, explained_gaps, gaps, purchases, set_one_basin, start_buying }

with scenarios
with Peers = FakeService.new()

// How a row is too large, if it is.
type Bulk = sound | heavy | wide

fn Bulk.give_to(self, id: Str) {
  if self is :heavy { Peers.heavy_rows.push(id) }
  if self is :wide { Peers.wide_rows.push(id) }
}

fn edit_list(file: Str, before: Str, after: Str) {
  write_file(file, (read_file(file) else panic("{file} is missing")).replace(before, after))
}

// Returns the size and the charge of each job that this run orders.
fn new_purchases() -> Text {
  earlier = Peers.started.size
  _ = buy(10_000)
  purchases().words().list()[earlier..].join(" ")
}

test "beside a building that's too large, an edited or added one is bought in one job" {
  set_time_limit(120s)
  with_tool(() => {
    set_one_basin(20, 100)
    Peers.bill_full_price(pair_price: 1)
    Peers.memory = 50_000
    Peers.largest_request = 50_000
    (bulk, reason) = each((Bulk.heavy, "too_large,"), (Bulk.wide, "refused,it's too large to send"))
    bulk.give_to("b7")
    its_pairs = List.filled_by(100, at => "b7,s{at + 1},{reason}").join(" ")
    expect buy(10_000).exit_code == 1 and explained_gaps() == its_pairs

    edit_list("buildings.csv", "b3,Avon,1", "b3,Avon,2")
    expect new_purchases() == "1,100,3.00" and explained_gaps() == its_pairs

    edit_list("buildings.csv", "b20,", "b21,Avon,1\nb20,")
    expect new_purchases() == "1,100,3.00" and explained_gaps() == its_pairs
  })
}

test "beside a storm that's too large, an added one is bought in one job" {
  set_time_limit(120s)
  with_tool(() => {
    set_one_basin(200, 5)
    Peers.bill_full_price(pair_price: 1)
    each(Bulk.heavy, Bulk.wide).give_to("s2")
    _ = buy(10_000)
    its_pairs = explained_gaps()

    set_one_basin(200, 6)
    expect new_purchases() == "200,1,4.00" and explained_gaps() == its_pairs
  })
}

test "a row that's too large to send is set apart even from one that's refused" {
  with_tool(() => {
    set_one_basin(20, 10)
    Peers.wide_rows = ["b7", "s2"]
    Peers.refused_rows = ["b9", "s5"]
    expect new_purchases() == "18,8,145.00"
  })
}

test "a quote that fails for a while doesn't add a job beside a row that's too large to send" {
  with_tool(() => {
    set_one_basin(4, 10)
    Peers.wide_rows = ["b2"]
    Peers.unquotable = [each("b1", "b3")]
    process = start_buying(100)
    wait(2s)
    Peers.unquotable = []
    expect process.wait_for_exit(5m) == 1 and purchases() == "3,10,31.00"
  })
}

test "a quote that always fails doesn't hold up the rest of a piece that's too large to send" {
  with_tool(() => {
    set_one_basin(4, 1)
    Peers.largest_request = 1
    id = each("b1", "b4")
    Peers.unquotable = [id]
    _ = buy(options: each("--wait 0s", "--patience 20s"))
    expect Peers.started.size == 3 and gaps().contains("{id},s1,not_ordered")
  })
}

// A row that's edited is sound.
type Row = kept(Bulk) | edited

test "whichever rows are too large, the edited rows of a list are bought in one job" (
  rows: [Row; 6],
  is_other_wide: [Bool; 4],
  edits_buildings: Bool,
) {
  with_tool(() => {
    (file, prefix, other_prefix, cells) = if edits_buildings {
      ("buildings.csv", "b", "s", "Avon,")
    } else {
      ("storms.csv", "s", "b", "")
    }

    if edits_buildings { set_one_basin(6, 4) } else { set_one_basin(4, 6) }
    for at, row in rows {
      if row is :kept(bulk) { bulk.give_to("{prefix}{at + 1}") }
    }

    for at, is_wide in is_other_wide {
      if is_wide { Bulk.wide.give_to("{other_prefix}{at + 1}") }
    }

    _ = buy()
    gaps_before = explained_gaps()
    for at, row in rows {
      if row is :edited {
        edit_list(file, "{prefix}{at + 1},{cells}1", "{prefix}{at + 1},{cells}2")
      }
    }

    (edited, others) = (rows.count(row => row is :edited), is_other_wide.count(it => not it))
    size = if edits_buildings { "{edited},{others}" } else { "{others},{edited}" }
    expect new_purchases()
      == if edited * others == 0 { "" } else { "{size},{edited * others + 1}.00" }
    expect explained_gaps() == gaps_before
  })
}
