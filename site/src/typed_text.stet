// Draws what someone has typed. Inside a longer text, use `direction.isolated`.
import ../../share/direction

// This adds no characters, so a name that's copied from the page can be pasted or searched for.
pub view Typed(text: Str) { <bdi>{direction.plain(text)}</bdi> }
