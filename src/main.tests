// How a scene starts the real server, beside an empty database, on a simulated network and clock.
// The scenes are in scenes/, with a file for each subject, and what they share is in
// scenes/helpers/.
import keys { FakeKeys }
import sql
import server/db { Schema }
import server/test_db

pub const operator_token: Str = "the operator's token for tests"

// Each file of scenes provides these. The test database accepts any client, so its password is
// empty.
pub fn fake_keys() -> FakeKeys {
  FakeKeys.with_keys([("DATABASE_URL", "".bytes), ("OPERATOR_TOKEN", operator_token.bytes)])
}

pub fn with_server(scene: fn()) { with_database(database.Migrations.steps, [], scene) }

// The database has had just those migrations, and has those rows. The server runs the rest.
pub fn with_database(migrations: [db.Step], rows: [Sql], scene: fn()) {
  test_db.run(main, migrations, inserts: rows, scene)
}
