// Compares the server with a plain list of fits. The proofs stop short of who is calling, who is
// disabled and what a restart reads back, and they don't show that a reply comes at all.
import calls { Edit, Seen }
import server/scenarios { kill, start }
import ../share/sizes { Label, PrintedSize, Scale, ShoeSize }
import ./fits
import ./helpers/accounts { id_of, invited, signed_in }
import ./helpers/shoes { list_model, set_label }
import ./main { play }
import ./network { Comparison }
import ./people

type Member = ann | bo | cy
type Shoe = ghost | pegasus | clifton

type Action =
  | wear(Member, Shoe, ShoeSize, Scale)
  | choose(Member, Scale)
  | relabel(Shoe, Label?)
  | remove(Member, Shoe)
  | mark(Member, Shoe)
  | unmark(Member, Shoe)
  | disable(Member)
  | enable(Member)
  | restart

type Actions = List<Action> where it.size <= 12

data PlainClub {
  sizes: Map<(Member, Shoe), PrintedSize> = Map(),
  labels: Map<Shoe, Label> = Map(),
  best_fits: Map<Member, Shoe> = Map(),
  disabled: Set<Member> = Set(),
}

fn PlainClub.uk_size(self, member: Member, shoe: Shoe) -> Int {
  size = @sizes[(member, shoe)]
  label = @labels.get(shoe) else Label { men: 2, women: 4 }
  match size.scale {
    :uk => Int(size.number)
    :us_men => Int(size.number) - label.men
    :us_women => Int(size.number) - label.women
  }
}

fn PlainClub.wearers(self, shoe: Shoe) -> List<Member> {
  Member.all.filter(member => @sizes.has((member, shoe)) and not @disabled.has(member))
}

// The difference between two models and its number of runners, if anyone has worn both.
fn PlainClub.link(self, from: Shoe, to: Shoe) -> (Int, Int)? {
  both = @wearers(from).filter(member => @wearers(to).has(member))
  if both.is_empty() { return none }
  changes = both.map(member => @uk_size(member, to) - @uk_size(member, from)).sorted()
  ((changes[(both.size - 1) / 2] + changes[both.size / 2]) / 2, both.size)
}

fn PlainClub.comparisons(self, ids: [Text]) -> List<Comparison> {
  pairs: List<(Shoe, Shoe)> = [(:ghost, :pegasus), (:ghost, :clifton), (:pegasus, :clifton)]
  pairs.filter_map(((from, to)) => {
    (difference, runners) = try @link(from, to)
    some(Comparison { from: ids[Int(from)], to: ids[Int(to)], difference, runners })
  })
}

// The pairs from which a suggestion may start. With three models, a member who has a choice of
// pairs is one link from the goal.
fn PlainClub.starts(self, member: Member, goal: Shoe) -> List<Shoe> {
  own = Shoe.all.filter(shoe => @sizes.has((member, shoe)))
  nearest = own.filter(shoe => @link(shoe, goal) is not none)
  if nearest.is_empty() {
    return own.filter(shoe => {
      Shoe.all.any(via => @link(shoe, via) is not none and @link(via, goal) is not none)
    })
  }

  if @best_fits.get(member) is some(marked) and nearest.has(marked) { return [marked] }
  most = nearest.filter_map(shoe => @link(shoe, goal)?.1).max()
  nearest.filter(shoe => @link(shoe, goal)?.1 == most)
}

fn PlainClub.unmark(edit self, member: Member, shoe: Shoe) {
  if @best_fits.get(member) == shoe { _ = @best_fits.swap_remove(member) }
}

// So that most actions change a link, and there's a mark to move or lose.
const opening: List<Action> = [
  :wear(:ann, :ghost, 18, :us_women), :wear(:ann, :pegasus, 19, :us_men),
  :wear(:bo, :pegasus, 24, :uk), :wear(:bo, :clifton, 22, :us_women), :wear(:cy, :ghost, 12, :uk),
  :mark(:bo, :clifton),
]

test "the server agrees with a plain list of fits" (actions: Actions) with scenarios {
  set_time_limit(5m)
  play(() => {
    admin = signed_in("admin")
    ids = Shoe.all.map(shoe => list_model(admin, "Brand {shoe.name}"))
    var members = Member.all.map(member => invited(member.name)), plain = PlainClub {}
    for client in members { client.send(Server.fits.choose_scale(:uk)) }
    for action in opening + actions {
      match action {
        :wear(member, shoe, number, scale) => {
          size = PrintedSize(number, scale)
          (client, id) = (members[Int(member)], ids[Int(shoe)])
          reply = match plain.sizes.get((member, shoe)) {
            some(was) => client.post_call(Server.fits.change(id, Edit.of(was, size)))
            none => client.post_call(Server.fits.report(id, size))
          }

          expect reply.status() == if plain.disabled.has(member) { 401 } else { 200 }
          if not plain.disabled.has(member) { plain.sizes[(member, shoe)] = size }
        }
        :remove(member, shoe) => if not plain.disabled.has(member) {
          client = members[Int(member)]
          for fit in client.send(Server.fits.mine()) {
            if fit.model.id == ids[Int(shoe)] { client.send(Server.fits.remove(Seen.of(fit))) }
          }

          _ = plain.sizes.swap_remove((member, shoe))
          plain.unmark(member, shoe)
        }
        :mark(member, shoe) => if not plain.disabled.has(member) {
          reply = members[Int(member)].post_call(Server.fits.mark_best_fit(ids[Int(shoe)]))
          expect reply.status() == if plain.sizes.has((member, shoe)) { 200 } else { 404 }
          if plain.sizes.has((member, shoe)) { plain.best_fits[member] = shoe }
        }
        :unmark(member, shoe) => if not plain.disabled.has(member) {
          members[Int(member)].send(Server.fits.clear_best_fit(ids[Int(shoe)]))
          plain.unmark(member, shoe)
        }
        :choose(member, scale) => if not plain.disabled.has(member) {
          members[Int(member)].send(Server.fits.choose_scale(scale))
        }
        :relabel(shoe, label) => {
          set_label(admin, shoe.name, label)
          if label is some(known) {
            plain.labels[shoe] = known
          } else {
            _ = plain.labels.swap_remove(shoe)
          }
        }
        :disable(member) => {
          admin.send(Server.people.set_disabled(id_of(admin, member.name), true))
          _ = plain.disabled.add(member)
        }
        :enable(member) => {
          admin.send(Server.people.set_disabled(id_of(admin, member.name), false))
          members[Int(member)] = signed_in(member.name)
          _ = plain.disabled.swap_remove(member)
        }
        :restart => {
          kill()
          start([])
        }
      }

      sent = admin.send(Server.network.overview())
      expect sent.comparisons == plain.comparisons(ids)
      expect sent.shoes.map(it => it.runners) == Shoe.all.map(shoe => Int(plain.wearers(shoe).size))
    }

    for member in Member.all.filter(it => not plain.disabled.has(it)) {
      overview = members[Int(member)].send(Server.network.overview())
      shoes = overview.shoes
      expect shoes.map(it => if it.advice is :owned(size) { size.printed() } else { none })
        == Shoe.all.map(shoe => plain.sizes.get((member, shoe)))
      expect overview.best_fit == plain.best_fits.get(member).map(shoe => ids[Int(shoe)])
      for goal in Shoe.all.filter(shoe => not plain.sizes.has((member, shoe))) {
        starts = plain.starts(member, goal).map(shoe => ids[Int(shoe)])
        if shoes[Int(goal)].advice is :suggested(why) {
          expect starts.has(why.start.model.id)
        } else {
          expect starts.is_empty()
        }
      }
    }
  })
}
