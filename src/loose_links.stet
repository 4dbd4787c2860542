// Follows the outputs that are symbolic links to files that aren't among their inputs.
part of catalog

// An output that's a symbolic link, and the name that was added for its target.
data Link { link: Size, target: Size }

// Adds a name for the target of each output that's a link, whether or not the rules have one.
fn Catalog.add_link_targets(edit self, edit sightings: List<Sighting>) -> List<Link> {
  var links = List<Link>()
  for link in 0..@entries.size {
    if @entries[link].role is :output and sightings[link].target() is some(target) {
      links.push(Link { link, target: @entries.size })
      @entries.push(Entry { name: target.place, is_listed: false })
      sightings.push(target)
    }
  }

  links
}

// Adds the dependencies that the rules leave out if a link's target isn't among its inputs. Where
// a target is chosen to stand for itself, it's taken as it is on the disk, like a source.
fn follow_links(edit entries: [Entry], edit chosen: [Int], sightings: [Sighting], links: [Link]) {
  loose = links.filter(
    each => chosen[each.link] == each.link and lacks_target(entries, sightings, each.link)
  )
  if loose.is_empty() { return }

  // Make doesn't know of these dependencies, so a target that can't be remade holds nothing up.
  is_blocked = dependency_graph(entries, chosen).ancestors(
    List.filled_by(entries.size, at => entries[at].role is :source and sightings[at].status is none)
  )
  for each in links {
    if is_blocked[chosen[each.target]] { chosen[each.target] = each.target }
  }

  stuck = loose.filter(each => is_stuck(entries, sightings, each.link))
  ordinary = loose.filter(each => not is_stuck(entries, sightings, each.link))
  depend_past_links(edit entries, chosen, sightings, links, ordinary)
  for each in stuck { entries[each.link].inputs.push(each.target) }

  // A target may be made from its own link, which is no circle in the rules.
  circles = dependency_graph(entries, chosen).strongly_connected_components().labels
  for each in stuck {
    if circles[each.link] == circles[chosen[each.target]] { chosen[each.target] = each.target }
  }
}

// An ordinary output that's a link changes whenever its target is rebuilt, with no recipe of its
// own being run. So what uses it, or a link that leads through it, uses that target too.
fn depend_past_links(
  edit entries: [Entry],
  chosen: [Int],
  sightings: [Sighting],
  links: [Link],
  ordinary: [Link],
) {
  places = Set.of(ordinary.map(each => sightings[each.link].by_way_of[0]))
  var behind = List<Size?>.filled(entries.size, none)
  for each in links {
    if entries[chosen[each.target]].role is :output
        and sightings[each.link].by_way_of.any(place => places.has(place)) {
      behind[each.link] = each.target
    }
  }

  for user, edit entry in entries {
    if entry.role is not :output { continue }

    targets = entry.inputs.filter_map(input => behind[chosen[input]])
    entry.inputs.append(targets.filter(target => sightings[target].place != sightings[user].place))
  }
}

fn lacks_target(entries: [Entry], sightings: [Sighting], link: Size) -> Bool {
  (entries[link].inputs + entries[link].order_only).all(
    input => sightings[input].place != sightings[link].place
  )
}

// Whether a link was made after an input that's newer than its target, so that remaking it hasn't
// helped. A tie counts, since the two may have been made in one tick of the clock.
fn is_stuck(entries: [Entry], sightings: [Sighting], link: Size) -> Bool {
  made = sightings[link].link_time else return false
  target_time = sightings[link].status?.modified else return false
  entries[link].inputs.any(
    input => entries[input].role is not :phony
      and sightings[input].status?.modified is some(time)
      and time > target_time
      and (made > time or times.may_be_later(made, time))
  )
}
