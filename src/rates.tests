test read_rate {
  "0.002"                      => 2_000_000_000_000
  "2E-03"                      => 2_000_000_000_000
  "+.2e-2"                     => 2_000_000_000_000
  "0"                          => 0
  "-0.0"                       => 0
  "0e99999999999999999999"     => 0
  "100"                        => 100_000_000_000_000_000
  "1.000000000000000000000E+2" => 100_000_000_000_000_000
  "99.999999999999999"         => 99_999_999_999_999_999
  "99.9999999999999995"        => 100_000_000_000_000_000
  "3.33333333666667E-07"       => 333_333_334
  "0.0000000000000025"         => 3
  "0.00000000000000249999999"  => 2
  "5e-16"                      => 1
  "4.9e-16"                    => 0
  "9e-17"                      => 0
  "1e-99999999999999999999"    => 0
}

test "a rate has to be a number from 0 to 100, before it's rounded" {
  too_high = ["100.0000000000000001", "100.000000000000001", "101", "999.9", "1e3", "1e9999999999"]
  expect too_high.all(text => read_rate(text) is none)
  expect read_rate(each("-1", "-1e-20", "0.4%", "1/100", "0,5", "NaN", "inf", ".", "1e", ""))
    is none
}

type Shift = Int where 0 <= it <= 18

test "wherever its point is, a rate is rounded to the nearest unit" (digits: u64, shift: Shift) {
  divisor = i128(10.pow(shift))
  rate = read_rate("{digits}E-{15 + shift}")
  if digits > divisor * 100 * 10.pow(15) {
    expect rate is none
  } else {
    expect rate is some(units) and units == (2 * i128(digits) + divisor) / (2 * divisor)
  }
}

fn rates_in(text: Str) -> List<Rate> { parse(text, study.parse("id\ns1\ns2\ns3", :storms)) }

test "rates are matched by id, whatever else the file has" {
  text =
    "\u{feff},rate , id,source\r\n0, 3e-15 ,s3,\r\n\r\n1,9,s9,x\r\n2,\"1e-15\", s1 ,\r\n3,0,s2,"
  expect rates_in(text) == [1, 0, 3]
}

test "a bad row is refused, even for a storm outside the list" {
  good = "id,rate\ns1,1\ns2,1\ns3,1\n"
  expect rates_in("{good}s9,101") fails :bad_rate(5)
  expect rates_in("{good}s9, ") fails :bad_list(:blank(5, "rate"))
  expect rates_in("{good} ,1") fails :bad_list(:blank(5, "id"))
  expect rates_in("{good}s9,1\ns9 ,1") fails :bad_list(:repeated_id(6, "s9"))
  expect rates_in("{good}s9") fails :bad_list(:not_csv(_))
}

test "both columns and every listed storm have to be there" {
  expect rates_in("id,rain\ns1,1") fails :bad_list(:missing_column("rate"))
  expect rates_in("storm,rate\ns1,1") fails :bad_list(:missing_column("id"))
  expect rates_in("id,rate,rate\ns1,1,2") fails :bad_list(:not_csv(_))
  expect rates_in("id,rate\ns1,1\nS2,1") fails :no_rate("s2")
}

test "no text makes the reader panic" (text: Text) {
  _ = rates_in("id,rate\ns1,{text}") catch _ { return }
}
