// A member's own fits: the size that fits them in each model that they've owned.
import calls { Edit, Seen }
import server/backend { Tx, User }
import server/private_rows { Private }
import ../share/sizes { FitSize, PrintedSize, Scale, UkSize }
import ./access { saved_best_fit, saved_size }
import ./models { ListedModel }
import ./state { SavedSize, State, max_fits_per_member }

pub data Fit { model: ListedModel, size: FitSize }

pub fn Fit.in_uk(self) -> UkSize { @size.in_uk(@model.details.label) }

pub fn shown(db: State, model_id: Str, size: FitSize) -> Fit {
  Fit { model: models.listed(model_id, access.model(db, model_id)), size }
}

export query mine(user: User, db: State) -> List<Fit> {
  claim if succeeds {
    (every fit in result { saved_size(db, user.id, fit.model.id) == fit.size }) and every id: Text {
      saved_size(db, user.id, id) is none or result.any(fit => fit.model.id == id)
    }
  }

  access.own_sizes(db, user).map((model_id, size) => shown(db, model_id, size))
}

export query my_scale(user: User, db: State) -> Scale? { access.own_scale(db, user) }

// Only a first choice finds fits that have no scale, so later ones change none.
export mutation choose_scale(user: User, edit db: State, edit tx: Tx, scale: Scale) {
  claim if succeeds { access.saved_scale(db, tx.user_id) == scale }
  claim identical(db.best_fits, old db.best_fits)

  // Each of their fits keeps its number, and any scale that it had. The two ids are always the
  // same, though the prover isn't told so.
  claim if succeeds and user.id == tx.user_id {
    every id: Text {
      saved_size(db, user.id, id) == saved_size(old db, user.id, id).map(it => or_in(it, scale))
    }
  }

  db.scales.put(tx.user_id, Private(tx.user_id, scale))
  own = access.own_sizes(db, user)
  for model_id, size in own {
    invariant if user.id == tx.user_id {
      every id: Text {
        spec was = saved_size(old db, user.id, id)
        saved_size(db, user.id, id)
          == if _rest.has(id) { was } else { was.map(it => or_in(it, scale)) }
      }
    }

    if size.scale is none {
      db.fits.put((tx.user_id, model_id), Private(tx.user_id, SavedSize {
        number: size.number,
        scale,
      }))
    }
  }
}

const choose_first = "Choose your scale on My shoes first."

// This never replaces a fit, which may have been reported from another device a moment ago.
export mutation report(user: User, edit db: State, edit tx: Tx, model_id: Text, size: PrintedSize) {
  claim succeeds
    == ((old db).models.row(model_id) is not none
      and (old db).scales.row(tx.user_id) is not none
      and saved_size(old db, user.id, model_id) is none
      and (old db).fits.count_under(tx.user_id) < 300)
  claim if succeeds { sets_one_fit(old db, db, tx.user_id, model_id, size) }
  claim identical(db.best_fits, old db.best_fits)

  _ = access.model(db, model_id)
  if not db.scales.has(tx.user_id) { fail calls.invalid(choose_first) }
  if access.own_sizes(db, user).get(model_id) is some(reported) {
    fail calls.invalid("You've already reported size {reported.in_words()} in this model.")
  }

  if db.fits.count_under(tx.user_id) >= max_fits_per_member {
    fail calls.invalid("You can have {max_fits_per_member} pairs, so remove one first.")
  }

  db.fits.put((tx.user_id, model_id), Private(tx.user_id, to_save(size)))
}

export mutation change(
  user: User,
  edit db: State,
  edit tx: Tx,
  model_id: Text,
  size: Edit<PrintedSize>,
) -> PrintedSize {
  claim if succeeds { sets_one_fit(old db, db, tx.user_id, model_id, result) }
  claim identical(db.best_fits, old db.best_fits)
  claim if succeeds {
    saved_size(old db, user.id, model_id)?.printed() is some(was)
      and size.over(was) returns chosen
      and chosen == result
  }

  _ = access.model(db, model_id)
  if not db.scales.has(tx.user_id) { fail calls.invalid(choose_first) }
  printed = access.own_size(db, user, model_id).printed() else fail calls.invalid(choose_first)
  new_size = size.over(printed)
  db.fits.put((tx.user_id, model_id), Private(tx.user_id, to_save(new_size)))
  new_size
}

export mutation remove(user: User, edit db: State, edit tx: Tx, seen: Seen<Fit>) {
  claim if succeeds {
    sets_one_fit(old db, db, tx.user_id, seen.value.model.id, none)
  }

  claim if succeeds { clears_mark(old db, db, tx.user_id, seen.value.model.id) }

  model_id = seen.value.model.id
  seen.check_unchanged(shown(db, model_id, access.own_size(db, user, model_id)))
  db.fits.remove((tx.user_id, model_id))
  unmark(edit db, tx.user_id, model_id)
}

// The id of the model that they've marked as their best fit.
export query my_best_fit(user: User, db: State) -> Text? {
  claim succeeds and result == saved_best_fit(db, user.id)

  access.own_best_fit(db, user)
}

export mutation mark_best_fit(_: User, edit db: State, edit tx: Tx, model_id: Text) {
  claim succeeds == ((old db).fits.row((tx.user_id, model_id)) is not none)
  claim if fails { identical(db, old db) } else { saved_best_fit(db, tx.user_id) == model_id }
  claim changes_only_a_mark(old db, db, tx.user_id)

  if not db.fits.has((tx.user_id, model_id)) { fail calls.not_found(access.not_their_pair) }
  db.best_fits.put(tx.user_id, Private(tx.user_id, model_id))
}

// This names the pair, since another device may have moved the mark a moment ago.
export mutation clear_best_fit(_: User, edit db: State, edit tx: Tx, model_id: Text) {
  claim succeeds and clears_mark(old db, db, tx.user_id, model_id)
  claim changes_only_a_mark(old db, db, tx.user_id)

  unmark(edit db, tx.user_id, model_id)
}

fn unmark(edit db: State, member_id: Str, model_id: Text) {
  if db.best_fits.get(member_id) == Private(member_id, model_id) { db.best_fits.remove(member_id) }
}

fn to_save(size: PrintedSize) -> SavedSize { SavedSize { number: size.number, scale: size.scale } }

spec fn or_in(size: FitSize, scale: Scale) -> FitSize {
  FitSize { number: size.number, scale: size.scale else scale }
}

spec fn sets_one_fit(
  before: State,
  after: State,
  member_id: Text,
  model_id: Text,
  size: PrintedSize?,
) -> Bool {
  saved_size(after, member_id, model_id)
      == size.map(it => FitSize { number: it.number, scale: it.scale })
    and after.fits.differs_only_at(before.fits, (member_id, model_id))
}

// A mark on any other pair stays.
spec fn clears_mark(before: State, after: State, member_id: Text, model_id: Text) -> Bool {
  was = saved_best_fit(before, member_id)
  saved_best_fit(after, member_id) == if was == model_id { none } else { was }
}

spec fn changes_only_a_mark(before: State, after: State, member_id: Text) -> Bool {
  identical(after, State { ..before, best_fits: after.best_fits })
    and after.best_fits.differs_only_at(before.best_fits, member_id)
}
