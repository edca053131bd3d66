// The terms in which each part of the search for triggers claims what it finds.
part of triggers

pub spec fn Finder.is_for(self, app: App, facts: Facts) -> Bool {
  (every id in @entries {
    id < facts.frames.size and rulebook.is_initial(app, :runs(facts.frames.key_at(id)))
  })
    and (every routine in app.entry_points {
      facts.frames.position(Frame { routine, context: :entry }) is some(id) and @entries.has(id)
    })
    and links.are_all(app, facts, :direct, @calls)
    and links.are_all(app, facts, :callback, @registrations)
    and @heads.is_for(app, facts)
}

pub proof fn end_runs(app: App, facts: Facts, finder: Finder, path: CallPath) {
  require finder.is_for(app, facts)
  claim if is_call_path(app, facts, path) { facts.frames.has(path.end()) }
}

spec fn is_registration(app: App, facts: Facts, link: Link, trigger: Trigger) -> Bool {
  link.is_real(app, facts, :callback) and registers(facts.edges.key_at(link.edge), trigger)
}

spec fn are_grouped(app: App, facts: Facts, groups: Groups) -> Bool {
  every trigger, group in groups {
    trigger is not :entry(_) and every link in group { is_registration(app, facts, link, trigger) }
  }
}

spec fn has_link(groups: Groups, link: Link) -> Bool {
  any trigger: Trigger { groups.get(trigger) is some(group) and group.has(link) }
}

spec fn has_links(registrations: LinksByCallee, ends: Tails, groups: Groups) -> Bool {
  every id, group in registrations {
    if ends.has(id) {
      every link in group { has_link(groups, link) }
    }
  }
}

// Whether a path is no longer than any way to this registration, together with its tail.
spec fn is_no_longer(app: App, facts: Facts, ends: Tails, path: CallPath, link: Link) -> Bool {
  link.caller < facts.frames.size
    and ends.get(link.callee) is some(tail)
    and call_path.is_least(
      app,
      facts,
      facts.frames.key_at(link.caller),
      path.edges.size - 1 - tail.length,
    )
}

spec fn has_best(
  app: App,
  facts: Facts,
  ends: Tails,
  paths: Paths,
  trigger: Trigger,
  group: [Link],
) -> Bool {
  paths.get(trigger) is some(path)
    and every link in group { is_no_longer(app, facts, ends, path, link) }
}

proof fn registration_is_found(
  app: App,
  facts: Facts,
  registrations: LinksByCallee,
  ends: Tails,
  groups: Groups,
  paths: Paths,
  path: CallPath,
  i: Int,
  trigger: Trigger,
) {
  require links.are_all(app, facts, :callback, registrations),
    has_links(registrations, ends, groups)
  require are_grouped(app, facts, groups),
    every key, group in groups { has_best(app, facts, ends, paths, key, group) }
  require is_call_path(app, facts, path), is_last_registration(app, path, i, trigger)
  require tails.covers(facts, ends, path, i + 1)
  claim has_within(paths, trigger, path.edges.size)

  spec edge = path.edges[i]
  prove links.has_edge(facts, registrations, edge)
  prove call_path.frame_after(path, i) == edge.caller
  prove any link: Link {
    has_link(groups, link) and facts.edges.position(edge) == link.edge
  }

  prove groups.get(trigger) is some(group)
    and any link in group { facts.edges.position(edge) == link.edge }
}
