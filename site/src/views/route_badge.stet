import ../rules/addresses { Route }

pub view RouteBadge(route: Route) {
  <span class="route-badge tray-{route.name}">{route.title}</span>
}
