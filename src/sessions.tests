import server/scenarios
import ./scenes { password_of, try_sign_in, with_server }

with scenarios

test "the administrator from the settings signs in, but only with their password" {
  with_server(() => {
    expect try_sign_in("admin", password_of("admin")).text_at("role") == "administrator"
    expect try_sign_in("admin", "a wrong guess").status() == 401
    expect try_sign_in("nobody", password_of("admin")).status() == 401
  })
}
