// Follows a name a step at a time, as the system does, to see what it passes on the way. Where it
// ends up isn't enough, since a link leaves no trace there, and a broken one ends up nowhere.
import file_details
import io
import system

// A path with no link before its last name. It needn't exist, and the root is "". It's absolute,
// unless the working folder's own path can't be found.
pub type Stop = Text

pub data Route { stops: List<Stop>, end: Stop }

type Step = enter(name: Text) | finish_link(Stop)

pub fn follow(path: Str) -> Route {
  // The steps still to take are a stack, so a link's own steps go ahead of the rest of the path.
  var steps = steps_of(path), at = ""
  if not path.starts_with("/") {
    steps.append(steps_of(io.real_path("."))) catch _ { at = "." }
  }

  // Where each link led, or none while it's being followed. No link is followed twice.
  var links = Map<Stop, Stop?>()
  var stops = List<Stop>()
  while steps.pop() is some(step) {
    match step {
      :finish_link(link) => links[link] = at
      :enter("" | ".") => {}
      :enter("..") => at = parent_of(at)
      :enter(name) => {
        stop = "{at}/{name}"
        stops.push(stop)
        if links.get(stop) is some(led_to) {
          at = led_to else break  // The links go round in a circle.
        } else if link_target(stop) is some(target) {
          links[stop] = none
          steps.push(:finish_link(stop))
          steps.append(steps_of(target))
          if target.starts_with("/") { at = "" }
        } else {
          at = stop
        }
      }
    }
  }

  Route { stops, end: at }
}

// Returns the steps in reverse, so that the first ends up on top of the stack.
fn steps_of(path: Str) -> List<Step> { path.split('/').map(name => Step.enter(name)).reversed() }

fn parent_of(stop: Stop) -> Stop {
  (parent, name) = stop.cut_last('/')
  if stop == "." or name == ".." { "{stop}/.." } else { parent }
}

expect parent_of("/a/b") == "/a" and parent_of("/a") == "" and parent_of("") == ""
expect parent_of("./a") == "." and parent_of(".") == "./.." and parent_of("./..") == "./../.."

// What can't be looked up counts as no link, since the fetcher or the finder has to judge that
// name.
fn link_target(stop: Stop) -> Text? {
  target = file_details.link_target(system.any_path(stop)) catch _ { return none }
  system.decode_file_name(target)
}
