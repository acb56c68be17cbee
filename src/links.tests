import sim
import ./run { Step }

const instructions = 6

const holders: List<Holder> = [
  :cell(:register(0)),
  :cell(:register(15)),
  :cell(:word(0)),
  :cell(:word(16)),
  :role(:parting),
  :role(:asked_for),
]

fn pair_at(address: Address, step: Size) -> Pair {
  Pair { good_number: step, bad_number: 2 * step, good: Step { address }, bad: Step { address } }
}

fn shown_of(whole: [Link]) -> List<Link> {
  whole.filter(link => {
    link.number == whole.size
      or not whole[..link.number - 1].any(earlier => earlier.address == link.address)
  })
}

test "each holder has what would be shown of its whole chain, however often it's pruned" (_: u8) {
  var links = Links(instructions, spare: sim.one_of([0, 3, 20, 1000]))
  var chains = holders.map(_ => List<Link>())
  for step in 1..=Sim.below(200) {
    (source, target) = (Sim.below(holders.size), Sim.below(holders.size))
    var whole = copy chains[source], link = links.get(holders[source])
    match Sim.below(12) {
      0 => (whole, link) = ([], none)
      1 | 2 => {}  // Two holders share a link.
      else => {
        address = Sim.below(instructions)
        whole.push(Link {
          number: whole.size + 1,
          address,
          good_number: step,
          bad_number: 2 * step,
        })

        link = links.add(pair_at(address, step), link)
      }
    }

    links.set(holders[target], link)
    chains[target] = whole
    links.tidy()
    for index, holder in holders {
      expect (links.get(holder).map(id => links.chain(id)) else []) == shown_of(chains[index])
    }
  }
}

test "a longer chain keeps no more links, and nor do more chains that are let go" {
  var links = Links(instructions, spare: 10)
  restarts_every = each(7, 5000)
  for step in 1..=3000 {
    cause = if step % restarts_every == 0 { none } else { links.get(holders[0]) }
    link = links.add(pair_at(step % instructions, step), cause)
    links.set(holders[0], link)
    links.tidy()
    expect links.nodes.size <= instructions + 10
  }
}
