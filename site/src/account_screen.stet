// A user's own account.
import ../../src/account
import ../../src/players
import ./details_form { PlayerSettings }
import ./layout { Field, Shell }

view AccountScreen() at "/account" in Shell {
  live me = await Server.players.me()

  <title>"Your account"</title>
  <header>
    <h1>{@me.name}</h1>
    <button on.click={Server.sign_out("/")}>"Sign out"</button>
  </header>
  <div class="columns">
    if @me.player is some(player) {
      <div class="card stack"><PlayerSettings player={player}/></div>
    }
    <PasswordForm/>
  </div>
}

view PasswordForm() {
  var is_changed = false

  <form
    class="card"
    on.submit={
      @is_changed = false
      await Server.account.change_password(form)
      form.reset()
      @is_changed = true
    }
  >
    <h2>"Password"</h2>
    <Field
      label="Current password"
      name="old_password"
      type="password"
      required
      autocomplete="current-password"
    />
    <Field
      label="New password"
      name="new_password"
      type="password"
      required
      autocomplete="new-password"
    />
    <button>"Change password"</button>
    <p role="status">
      if @is_changed { "Your password has been changed." }
    </p>
  </form>
}
