test "every delay in the range occurs, and no other" {
  var network = Network(Delay { least: 2, most: 4 }, [], 1), arrivals = Set<Ticks?>()
  for _ in 0..100 { arrivals.add(network.arrival(0, 1, 10)) }
  expect arrivals.size == 3 and arrivals.has(12) and arrivals.has(13) and arrivals.has(14)
}

test "a cut stops both directions of one link, for its window" {
  cut = Outage { trouble: :cut(1, 2), window: Window { from: 5, until: 8 } }
  var network = Network(Delay {}, [cut], 1)
  expect network.arrival(1, 2, 5) is none and network.arrival(2, 1, 7) is none
  expect network.arrival(1, 2, 4) == 5 and network.arrival(1, 2, 8) == 9
  expect network.arrival(1, 3, 5) == 6
}

test "a loss takes about its share" {
  (percent, least, most) = each((0, 0, 0), (30, 250, 350), (100, 1000, 1000))
  var network = Network(Delay {}, [Outage { trouble: :loss(percent), window: Window {} }], 1)
  var lost = 0
  for _ in 0..1000 {
    if network.arrival(0, 1, 0) is none { lost += 1 }
  }

  expect least <= lost <= most
}

test "each outage in force gets its chance, in the script's order" (lines: List<(u8, u8, Bool)>) {
  outages = lines.map(((from, percent, is_cut)) => Outage {
    trouble: if is_cut { :cut(percent % 3, 3) } else { :loss(percent % 101) },
    window: Window { from: from % 20, until: u32(from % 20) + 3 },
  })

  var network = Network(Delay { least: 1, most: 9 }, outages, 1), rng = random.new(1)
  for now in 0..24 {
    var is_lost = false, is_sure = false
    for outage in outages.filter(outage => outage.window.has(now)) {
      is_sure = is_sure or outage.trouble is :cut(1, 3) | :loss(100)
      is_lost = is_lost or match outage.trouble {
        :cut(end, _) => end == 1
        :loss(percent) => rng.below(100) < percent
      }
    }

    expect network.separates(3, 1, now) == is_sure
    expect network.arrival(3, 1, now) == if is_lost { none } else { now + 1 + rng.below(9) }
  }
}
