// What the server saves, and the rules that it follows. Rows are held in memory, and each change is
// synced to a log on disk before the reply is sent.
import unicode
import server/members
import server/saved_state
import server/store
import ./roles { Role }

// A form shows the message that follows each `where`.
pub type UserName = Text
  where not it.is_blank() and it.char_count() <= 100, "Enter a name of up to 100 characters."

pub type Brand = Text
  where not it.is_blank() and it.char_count() <= 30, "Enter a brand of up to 30 characters."

pub type ModelName = Text
  where not it.is_blank() and it.char_count() <= 50, "Enter a model of up to 50 characters."

pub type Category = road | racing | trail | track

pub data Model { brand: Brand, name: ModelName, category: Category }

// Two models are the same one if their titles differ only in capitals or spacing.
pub fn Model.title_key(self) -> Text {
  unicode.name_key(unicode.words("{@brand} {@name}").join(""))
}

pub data ModelIndexes { title: store.Index<Text> }

pub ModelIndexes is store.Indexes<Text, Model> {
  fn add_keys(edit self, _id: Text, model: Model) { @title.add_unique(model.title_key()) }
}

pub type State {
  // By user id. Show these to others, and not email addresses.
  pub names: store.Table<Text, UserName> = store.Table(),
  pub models: store.Table<Text, Model, store.InMemory, ModelIndexes> = store.Table(),  // by id
}

pub State is store.Tables

pub const database = saved_state.Database<State>.new()

// Users sign in with an email address that they've shown is theirs. Their session is in a cookie.
pub const store_options: saved_state.Options = saved_state.Options {
  members: members.Options {
    token_transport: :cookie,
    names: :confirmed_emails,
    // So that an admin who leaves can be removed by another. Any admin can then demote or disable
    // the rest, so say that in your README.
    top_role: Role.admin.rank(),
  },
}

pub State is saved_state.Stored {
  keeps_members = true
  keeps_jobs = true
  staff_role = Role.moderator.rank()  // The lowest rank for an export that takes `Staff`.

  // This runs after every change, whichever mutation, job or sign-up made it. If a rule is broken,
  // nothing is saved. To add a rule, copy one of these, and test it in state.tests.
  fn rules(before: State, after: State, edit tx: saved_state.Tx) {
    // A new table won't compile until it's listed here. Give it a rule, or write `name: _`.
    State { names, models } = after

    only_own_name = names.all_changes(before.names, (member_id, _, _) => member_id == tx.user_id)
    tx.guard_rule(
      "only a moderator can set someone else's name",
      only_own_name or tx.role >= Role.moderator.rank(),
    )

    models_are_unchanged = models.all_changes(before.models, (_, _, _) => false)
    kept_models = tx.keeps_rule(
      "only a moderator can list, correct or remove a model",
      models_are_unchanged or tx.role >= Role.moderator.rank(),
    )
    proved require kept_models
  }
}
