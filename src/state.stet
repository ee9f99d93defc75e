// What the server saves, and the rules that it follows. Rows are held in memory, and each change is
// synced to a log on disk before the reply is sent.
import unicode
import server/members
import server/private_rows { Private }
import server/saved_state
import server/store
import ../share/sizes { Label, Scale, ShoeSize }
import ./roles { Role }

// A form shows the message that follows each `where`.
pub type UserName = Text
  where not it.is_blank() and it.char_count() <= 100, "Enter a name of up to 100 characters."

pub type Brand = Text
  where not it.is_blank() and it.char_count() <= 30, "Enter a brand of up to 30 characters."

pub type ModelName = Text
  where not it.is_blank() and it.char_count() <= 50, "Enter a model of up to 50 characters."

pub type Category = road | racing | trail | track

pub data Model { brand: Brand, name: ModelName, category: Category, label: Label? = none }

// Two models are the same one if their titles differ only in capitals or spacing.
pub fn Model.title_key(self) -> Text {
  unicode.name_key(unicode.words("{@brand} {@name}").join(""))
}

pub data ModelIndexes { title: store.Index<Text> }

pub ModelIndexes is store.Indexes<Text, Model> {
  fn add_keys(edit self, _id: Text, model: Model) { @title.add_unique(model.title_key()) }
}

// A fit's key is its member's id and its model's, so nobody can have two fits in one model.
pub type FitKey = (Text, Text)

// The size as its member entered it. Version 1 was just the number.
pub data SavedSize { number: ShoeSize, scale: Scale? }

pub SavedSize is store.Row {
  version = 2
  fn upgrade(take old: ShoeSize) -> SavedSize { SavedSize { number: old, scale: none } }
}

// Every two of a member's fits make a link, so without a limit one account could make the network
// too large to work out. This is six new models a year for fifty years.
pub const max_fits_per_member = 300

pub data FitIndexes { model: store.Index<Text> }

pub FitIndexes is store.Indexes<FitKey, Private<SavedSize>> {
  fn add_keys(edit self, key: FitKey, _fit: Private<SavedSize>) { @model.add(key.1) }
}

// A member's request for a model to be listed.
pub data Request { asker_id: Text, model: Model, is_declined: Bool = false }

pub data RequestIndexes { asker: store.Index<Text>, title: store.Index<Text> }

pub RequestIndexes is store.Indexes<Text, Request> {
  fn add_keys(edit self, _id: Text, request: Request) {
    @asker.add(request.asker_id)
    @title.add(request.model.title_key())
  }
}

pub data InviterIndexes { sender: store.Index<Text> }

pub InviterIndexes is store.Indexes<Text, Text> {
  fn add_keys(edit self, _invitee_id: Text, sender_id: Text) { @sender.add(sender_id) }
}

// access.stet says who may see each of these rows.
pub type State {
  // By user id. Show these to others, and not email addresses.
  pub names: store.Table<Text, UserName> = store.Table(),
  pub models: store.Table<Text, Model, store.InMemory, ModelIndexes> = store.Table(),  // by id
  pub fits: store.Table<FitKey, Private<SavedSize>, store.InMemory, FitIndexes> = store.Table(),
  pub scales: store.Table<Text, Private<Scale>> = store.Table(),  // by user id
  pub requests: store.Table<Text, Request, store.InMemory, RequestIndexes> = store.Table(),

  // The id of the model that each member has marked as their best fit, by user id.
  pub best_fits: store.Table<Text, Private<Text>> = store.Table(),

  // By user id. The accounts know who is disabled too, but a query of these tables can't ask them.
  pub disabled_since: store.Table<Text, Moment> = store.Table(),

  // Who last sent each waiting invitation or changed its role, by the invitee's id. One that was
  // saved before there was this table has no row, and belongs to nobody.
  pub invited_by: store.Table<Text, Text, store.InMemory, InviterIndexes> = store.Table(),
}

pub State is store.Tables

pub const database = saved_state.Database<State>.new()

// Users sign in with an email address that they've shown is theirs. Their session is in a cookie.
pub const store_options: saved_state.Options = saved_state.Options {
  members: members.Options {
    token_transport: :cookie,
    names: :confirmed_emails,
    // So that an admin who leaves can be removed by another. Any admin can then demote or disable
    // the rest.
    top_role: Role.admin.rank(),
  },
}

pub State is saved_state.Stored {
  keeps_members = true
  keeps_jobs = true
  staff_role = Role.moderator.rank()  // The lowest rank for an export that takes `Staff`.

  // This runs after every change, whichever mutation or job made it. If a rule is broken, nothing
  // is saved. A `keeps_rule` is also proved of every change, by the `proved require` after it. That
  // only works in this function, so the subjects have headings, and not functions of their own.
  fn rules(before: State, after: State, edit tx: saved_state.Tx) {
    State { names, models, fits, scales, requests, best_fits, disabled_since, invited_by } = after
    is_moderator = tx.role >= Role.moderator.rank()

    // ## Models

    only_moderators_change_models = tx.keeps_rule(
      "only a moderator can list, correct or remove a model",
      models.all_changes(before.models, (_, _, _) => false) or is_moderator,
    )
    proved require only_moderators_change_models

    // ## A member's fits, scale and best fit

    only_own_fits = tx.keeps_rule(
      "members can change only their own fits",
      fits.all_changes(before.fits, (key, _, new_fit) => {
        key.0 == tx.user_id and (new_fit is none or new_fit?.owner == tx.user_id)
      }),
    )
    proved require only_own_fits

    only_own_scale = tx.keeps_rule(
      "members can choose only their own scale",
      scales.all_changes(before.scales, (member_id, _, new_scale) => {
        member_id == tx.user_id and new_scale?.owner == tx.user_id
      }),
    )
    proved require only_own_scale

    only_own_mark = tx.keeps_rule(
      "members can mark or clear only their own best fit",
      best_fits.all_changes(before.best_fits, (member_id, _, new_mark) => {
        member_id == tx.user_id and (new_mark is none or new_mark?.owner == tx.user_id)
      }),
    )
    proved require only_own_mark

    scale_comes_first = tx.keeps_rule(
      "nobody adds or changes a fit until they have a scale",
      fits.all_changes(before.fits, (key, _, new_fit) => new_fit is none or scales.has(key.0)),
    )
    proved require scale_comes_first

    // Someone who already has more can still change or remove them.
    adds_no_fit = fits.all_changes(before.fits, (_, old_fit, _) => old_fit is not none)
    stays_within_limit = tx.keeps_rule(
      "a new fit never takes its member over the limit",
      adds_no_fit or fits.count_under(tx.user_id) <= max_fits_per_member,
    )
    proved require stays_within_limit

    // ## Requests for models

    asks_as_self =
      requests.all_new_values(before.requests, it => it.asker_id, id => id == tx.user_id)
    changes_own = requests.all_old_rows(before.requests, it => it.asker_id == tx.user_id)
    only_asker_or_moderator = tx.keeps_rule(
      "a request is in its asker's name, and only they or a moderator can change it",
      asks_as_self and (changes_own or is_moderator),
    )
    proved require only_asker_or_moderator

    // A moderator accepts a request by its id, so it has to be the one that they read.
    requested_model_is_fixed = tx.keeps_rule(
      "what a request asks for never changes",
      requests.all_changes(before.requests, (_, old_request, new_request) => {
        old_request is none or new_request is none or old_request?.model == new_request?.model
      }),
    )
    proved require requested_model_is_fixed

    // Accepting a request lists what it asks for, and a moderator isn't shown a label there.
    requests_have_no_label = tx.keeps_rule(
      "a request has no label",
      requests.all_new_values(before.requests, it => it.model, it => it.label is none),
    )
    proved require requests_have_no_label

    // ## People and invitations

    tx.guard_rule(
      "only a moderator can set someone else's name",
      names.all_changes(before.names, (member_id, _, _) => member_id == tx.user_id) or is_moderator,
    )

    only_moderators_disable = tx.keeps_rule(
      "only a moderator decides whose fits count",
      disabled_since.all_changes(before.disabled_since, (_, _, _) => false) or is_moderator,
    )
    proved require only_moderators_disable

    invites_as_self = tx.keeps_rule(
      "an invitation only passes to the moderator who acts on it",
      invited_by.all_changes(before.invited_by, (_, _, sender_id) => {
        sender_id is none or (sender_id == tx.user_id and is_moderator)
      }),
    )
    proved require invites_as_self

    tx.guard_rule(
      "whoever a waiting invitation belongs to is enabled, and could send it today",
      after.keeps_invitations_sendable(before, tx.members),
    )
  }

  // How rows have to agree with each other, whoever changes them.
  fn invariants(before: State, after: State, edit checks: saved_state.Checks) {
    State { models, fits, best_fits, .. } = after

    fits_are_listed = checks.keeps_rule(
      "a new fit is in a model that's listed",
      fits.all_changes(before.fits, (key, old_fit, new_fit) => {
        old_fit is not none or new_fit is none or models.has(key.1)
      }),
    )
    proved require fits_are_listed

    worn_models_stay = checks.keeps_rule(
      "a model that has fits isn't removed",
      models.all_changes(before.models, (id, _, _) => {
        models.has(id) or fits.count_by(it => it.model, id) == 0
      }),
    )
    proved require worn_models_stay

    marks_are_on_own_pairs = checks.keeps_rule(
      "a new mark is on a pair that its member has",
      best_fits.all_changes(before.best_fits, (member_id, _, new_mark) => {
        mark = new_mark else return true
        mark.read(private_rows.read_as(member_id)) is some(id) and fits.has((member_id, id))
      }),
    )
    proved require marks_are_on_own_pairs

    marks_go_with_pairs = checks.keeps_rule(
      "a pair that's removed leaves no mark",
      fits.all_changes(before.fits, (key, _, new_fit) => {
        new_fit is not none or best_fits.get(key.0) != Private(key.0, key.1)
      }),
    )
    proved require marks_go_with_pairs

    proved require if before.lists_every_fit() and checks.have_passed() { after.lists_every_fit() }
    proved require if before.has_every_best_fit() and checks.have_passed() {
      after.has_every_best_fit()
    }
  }
}

// This looks only at what the change touched: an invitation, its role or its sender.
fn State.keeps_invitations_sendable(self, before: State, accounts: members.Members) -> Bool {
  @invited_by.all_changes(before.invited_by, (id, _, _) => @is_sendable(accounts, id))
    and @disabled_since.all_changes(
      before.disabled_since,
      (id, _, _) => @could_send_all(accounts, id),
    )
    and accounts.new_roles()
      .all(it => @is_sendable(accounts, it.id) and @could_send_all(accounts, it.id))
}

fn State.is_sendable(self, accounts: members.Members, invitee_id: Str) -> Bool {
  sender_id = @invited_by.get(invitee_id) else return true
  roles.could_invite(accounts, sender_id, invitee_id)
}

fn State.could_send_all(self, accounts: members.Members, sender_id: Str) -> Bool {
  @invited_by.all_with_key(it => it.sender, sender_id).keys().all(id => @is_sendable(accounts, id))
}

// The overview relies on this to name each model in a chain.
spec fn State.lists_every_fit(self) -> Bool {
  every key: FitKey { @fits.row(key) is none or @models.row(key.1) is not none }
}

pub proof fn a_new_club_lists_every_fit() { claim State {}.lists_every_fit() }

spec fn State.has_every_best_fit(self) -> Bool {
  every key: FitKey {
    @best_fits.row(key.0) != Private(key.0, key.1) or @fits.row(key) is not none
  }
}

pub proof fn a_new_club_has_every_best_fit() { claim State {}.has_every_best_fit() }
