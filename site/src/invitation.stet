// Handing out a hunt's code, and using one.
import browser
import icons { Icon }
import router
import widgets/dialog
import widgets/toasts
import ../../share/direction { isolated }
import ../../src/hunts { Overview }
import ../../src/invitations
import ./layout { Field, MemberLayout }
import ./typed_text { Typed }

pub view InvitationCard(hunt: Overview) {
  fn replace_code() {
    detail = "The old code and link will stop working. Those who have joined stay in."
    if await dialog.confirm("Replace the code?", detail: detail, accept: "Replace it") {
      await Server.invitations.replace_code(hunt.id)
    }
  }

  <div class="card stack">
    <h2>"Invite people"</h2>
    <p class="join-code">{hunt.code}</p>
    <p class="muted">"Anyone with this code or the link can join."</p>
    <div class="row">
      <button on.click={await copy_link(hunt.code)}>
        <Icon name={icons.link}/>"Copy the link"
      </button>
      if hunt.is_host {
        <button class="ghost" on.click={await replace_code()}>"New code"</button>
      }
    </div>
  </div>
}

fn copy_link(code: Text) {
  link: Text = "{window.origin}/join/{code}"
  if await Clipboard.write(link) {
    toasts.show("The link is copied.", kind: :success)
  } else {
    toasts.show("It couldn't be copied. The link is {link}", kind: :warning, duration: 0s)
  }
}

pub view CodeForm() {
  <form
    class="card"
    on.submit={
      hunt_id = await Server.invitations.accept(form)
      router.push("/hunts/{hunt_id}")
    }
  >
    <h2 class="row"><Icon name={icons.ticket}/>"Join a hunt"</h2>
    <p class="muted">"Your host has a code of eight letters and digits."</p>
    <Field
      label="Hunt code"
      name="code"
      placeholder="ABCD-2345"
      autocomplete="off"
      autocapitalize="characters"
      required
    />
    <button class="primary">"Join the hunt"</button>
  </form>
}

// The link leads here. A visitor is asked to sign in first, and then comes back.
view InvitationScreen(code: Text) at "/join/{code}" in MemberLayout {
  live invitation = await Server.invitations.preview(code)

  <title>"Join {isolated(@invitation.hunt)}"</title>
  <div class="card stack centered">
    <p class="muted">"{isolated(@invitation.host)} invites you to"</p>
    <h1><Typed text={@invitation.hunt}/></h1>
    <button
      class="primary"
      on.click={
        hunt_id = await Server.invitations.accept(code)
        router.replace("/hunts/{hunt_id}")
      }
    >
      "Join the hunt"
    </button>
  </div>
}
