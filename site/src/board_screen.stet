// The screen that everyone in a hunt watches.
import ../../src/hunts
import ./hunt_layout { HuntLayout }
import ./invitation { InvitationCard }

view BoardScreen(hunt_id: Text) at "/hunts/{hunt_id}" in HuntLayout {
  live hunt = await Server.hunts.overview(hunt_id)

  <InvitationCard hunt={@hunt}/>
}
