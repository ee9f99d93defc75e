// These tests break each rule in `State.rules` on purpose. The mutations never do, so nothing else
// would notice if a rule were weakened or removed. The same works for a rule that you add.

fn brooks(name: ModelName) -> Model { Model { brand: "Brooks", name, category: :road } }

fn uk_fit(owner: Str, number: ShoeSize) -> Private<SavedSize> {
  Private(owner, SavedSize { number, scale: :uk })
}

fn mark(owner: Str, model_id: Text) -> Private<Text> { Private(owner, model_id) }

// Returns whether the rules let `user_id` make this edit, in a club that lists two models. Ann has
// a scale and a fit in the Glycerin, which may be marked, and has asked for the Launch.
fn is_allowed(
  user_id: Str,
  role: Int = 0,
  is_marked: Bool = false,
  make_edit: fn(edit State),
) -> Bool {
  var before = State {}
  before.models.insert("ghost", brooks("Ghost"))
  before.models.insert("glycerin", brooks("Glycerin"))
  before.scales.insert("ann", Private("ann", Scale.uk))
  before.fits.insert(("ann", "glycerin"), uk_fit("ann", 18))
  if is_marked { before.best_fits.insert("ann", mark("ann", "glycerin")) }
  before.requests.insert("launch", Request { asker_id: "ann", model: brooks("Launch") })
  var after = copy before, tx = saved_state.fake_tx(user_id, Moment.epoch(), role)
  make_edit(edit after)
  saved_state.run_rules(before, after, edit tx)
  tx.broken_rule is none  // It's an Error, whose text() is the rule's message, or else its name.
}

test "only a moderator can set someone else's name" {
  expect is_allowed("ann", current => current.names.put("ann", "Ann"))
  expect not is_allowed("bo", current => current.names.put("ann", "Ann"))
  expect is_allowed("bo", Role.moderator.rank(), current => current.names.put("ann", "Ann"))
}

test "only a moderator can list, correct or remove a model" {
  (role, id) = (each(Role.member, Role.moderator, Role.admin), each("ghost", "new"))
  may = role is not :member
  expect is_allowed("bo", role.rank(), current => current.models.put(id, brooks("Beast"))) == may
  expect is_allowed("bo", role.rank(), current => current.models.remove("ghost")) == may
}

test "members can change only their own fits, whatever their role" {
  (user, rank) = (each("ann", "bo"), each(Role.member, Role.admin).rank())
  key: FitKey = ("ann", each("ghost", "glycerin"))
  is_ann = user == "ann"
  expect is_allowed(user, rank, current => current.fits.put(key, uk_fit("ann", 20))) == is_ann
  expect is_allowed(user, rank, current => current.fits.remove(("ann", "glycerin"))) == is_ann
  expect not is_allowed(user, rank, current => current.fits.put(key, uk_fit("bo", 20)))
}

test "members can choose only their own scale, and can't go back to none" {
  (user, rank) = (each("ann", "bo"), each(Role.member, Role.admin).rank())
  may = is_allowed(user, rank, current => current.scales.put("ann", Private(user, Scale.us_men)))
  expect may == (user == "ann")
  expect not is_allowed(user, rank, current => current.scales.put(user, Private("cy", Scale.uk)))
  expect not is_allowed(user, rank, current => current.scales.remove("ann"))
}

test "members can mark or clear only their own best fit, whatever their role" {
  (user, rank) = (each("ann", "bo"), each(Role.member, Role.admin).rank())
  owner = each("ann", "bo")
  may_mark =
    is_allowed(user, rank, current => current.best_fits.put("ann", mark(owner, "glycerin")))
  may_clear = is_allowed(user, rank, is_marked: true, current => current.best_fits.remove("ann"))
  expect may_mark == (user == "ann" and owner == "ann") and may_clear == (user == "ann")
}

test "a mark is always on a pair that its member has" {
  expect not is_allowed("ann", current => current.best_fits.put("ann", mark("ann", "ghost")))
  expect not is_allowed("bo", current => current.best_fits.put("bo", mark("bo", "glycerin")))

  is_cleared = each(false, true)
  may_remove = is_allowed("ann", is_marked: true, current => {
    current.fits.remove(("ann", "glycerin"))
    if is_cleared { current.best_fits.remove("ann") }
  })

  expect may_remove == is_cleared
}

test "nobody adds a fit until they have a scale" {
  has_chosen = each(false, true)
  may = is_allowed("bo", current => {
    if has_chosen { current.scales.put("bo", Private("bo", Scale.uk)) }
    current.fits.put(("bo", "ghost"), uk_fit("bo", 18))
  })

  expect may == has_chosen
}

test "a new fit never takes its member over 300" {
  total = each(300, 301)
  may = is_allowed("ann", Role.admin.rank(), current => {
    for version in 1..total {
      current.models.put("spare {version}", brooks("Spare {version}"))
      current.fits.put(("ann", "spare {version}"), uk_fit("ann", 18))
    }
  })

  expect may == (total == 300)
}

test "a fit is always in a model that's listed" {
  expect not is_allowed("ann", current => current.fits.put(("ann", "unlisted"), uk_fit("ann", 18)))
  expect not is_allowed("mo", Role.admin.rank(), current => current.models.remove("glycerin"))
}

test "only a moderator decides whose fits count" {
  role = each(Role.member, Role.moderator)
  may = is_allowed("bo", role.rank(), current => current.disabled_since.put("ann", Moment.epoch()))
  expect may == (role is :moderator)
}

test "a request is in its asker's name, and only they or a moderator can change it" {
  (user, role) = (each("ann", "bo"), each(Role.member, Role.moderator))
  for_ann = Request { asker_id: "ann", model: brooks("Trace") }
  may_add = is_allowed(user, role.rank(), current => current.requests.put("new", for_ann))
  may_remove = is_allowed(user, role.rank(), current => current.requests.remove("launch"))
  expect may_add == (user == "ann") and may_remove == (user == "ann" or role is :moderator)
}

test "a request can be declined, but what it asks for never changes" {
  name = each("Launch", "Trace")
  edited = Request { asker_id: "ann", model: brooks(name), is_declined: true }
  may = is_allowed("ann", Role.admin.rank(), current => current.requests.put("launch", edited))
  expect may == (name == "Launch")
}

test "a request has no label" {
  label = each(none, some(Label {}))
  request = Request { asker_id: "ann", model: Model { ..brooks("Trace"), label } }
  expect is_allowed("ann", current => current.requests.put("new", request)) == (label is none)
}

// A fake Tx has no accounts, so nobody could send this invitation.
test "an invitation only passes to the moderator who acts on it, if they could send it" {
  (user, role) = (each("mo", "bo"), each(Role.member, Role.moderator))
  var after = State {}, tx = saved_state.fake_tx(user, Moment.epoch(), role.rank())
  after.invited_by.put("cy", "mo")
  saved_state.run_rules(State {}, after, edit tx)
  expect tx.broken_rule?.text()
    == if user == "mo" and role is :moderator {
      "whoever a waiting invitation belongs to is enabled, and could send it today"
    } else {
      "an invitation only passes to the moderator who acts on it"
    }
}
