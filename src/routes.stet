// Checks a study's policies, and lists what its reports have to cover.
part of study

// One vehicle class on one crossing.
data Route { crossing: Crossing, vehicle_class: Text, source: Source }

// For each vehicle class in turn, the bridge under each policy and then the ferry. `ferry` is what
// `ferry_timeline` returned, which the routes share.
fn Study.routes(self, ferry: Timeline?) -> List<Route> {
  claim succeeds == @has_fitting_policies()
  claim if succeeds {
    every class, _ in @traffic { @has_every_route(result, class, ferry) }
  }

  claim if succeeds {
    result.size == @traffic.size * (@policies.size + Int(ferry is not none))
  }

  claim if succeeds {
    every route in result {
      @traffic.has(route.vehicle_class)
        and (route.takes_ferry(ferry) or any policy in @policies { @takes_bridge(policy, route) })
    }
  }

  @check_policies()

  var routes = List<Route>()
  for class, _ in @traffic {
    invariant every done, _ in @traffic { _rest.has(done) or @has_every_route(routes, done, ferry) }

    spec earlier = routes
    for index, policy in @policies {
      invariant earlier.is_prefix_of(routes)
      invariant every i in 0..index {
        any route in routes {
          route.vehicle_class == class and @takes_bridge(@policies[i], route)
        }
      }

      rule = Rule {
        limits: policy.limits[class],
        calm_minutes: policy.calm_minutes,
        short_gap_minutes: @short_gap_minutes,
      }

      source = Source.bridge(rule, @wind, @calendar.period)
      routes.push(Route { crossing: :bridge(policy.name), vehicle_class: class, source })
    }

    if ferry is some(timeline) {
      routes.push(Route { crossing: :ferry, vehicle_class: class, source: :ferry(timeline) })
    }
  }

  routes
}

// Of several mistakes, this names the first that it comes to, so the order of its loops matters.
fn Study.check_policies(self) {
  claim succeeds == @has_fitting_policies()

  for index, policy in @policies {
    invariant every i in 0..index {
      every class, _ in @policies[i].limits { @traffic.has(class) }
    }

    // Their outcomes couldn't be told apart. `Plan` refuses this too, but a caller of the library
    // can build a study without one.
    if @policies[..index].any(earlier => earlier.name == policy.name) {
      fail Mismatch.same_name(policy.name)
    }

    if policy.limits.keys().first_where(class => not @traffic.has(class)) is some(class) {
      fail Mismatch.no_traffic(policy.name, class)
    }
  }

  for class, _ in @traffic {
    if @policies.first_where(policy => not policy.limits.has(class)) is some(policy) {
      fail Mismatch.no_limits(policy.name, class)
    }
  }
}

fn Study.ferry_timeline(self) -> Timeline? {
  claim @has_ferry_timeline(result)

  @ferry.map(log => log.timeline(@calendar.period))
}

spec fn Study.has_ferry_timeline(self, ferry: Timeline?) -> Bool {
  log = @ferry else return ferry is none
  ferry is some(timeline)
    and timeline.from == @calendar.period.from
    and timeline.to == @calendar.period.to
    and every minute in timeline.from..timeline.to {
      timeline.state_at(minute) == log.state_at(minute)
    }
}

spec fn Study.takes_bridge(self, policy: Policy, route: Route) -> Bool {
  limits = policy.limits.get(route.vehicle_class) else return false
  route.crossing == :bridge(policy.name)
    and route.source is :bridge(rule, wind, period)
    and rule == @rule_for(policy, limits)
    and wind == @wind
    and period == @calendar.period
}

spec fn Route.takes_ferry(self, ferry: Timeline?) -> Bool {
  @crossing == :ferry and @source is :ferry(timeline) and ferry == timeline
}

spec fn Study.has_every_route(self, routes: [Route], class: Str, ferry: Timeline?) -> Bool {
  has_bridges = every policy in @policies {
    any route in routes {
      route.vehicle_class == class and @takes_bridge(policy, route)
    }
  }

  has_ferry = any route in routes { route.vehicle_class == class and route.takes_ferry(ferry) }
  has_bridges and (has_ferry or ferry is none)
}
