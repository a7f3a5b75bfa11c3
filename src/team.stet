// A team's services.
import ./config { Weight }
import ./line_queue { Span }
import ./log_line { Level }
import ./service { Service }

pub type Team { pub readonly weight: Weight, pub readonly services: List<Service> }

pub fn Team.new(weight: Weight, take services: List<Service>) -> Team { Team { weight, services } }

// Returns the new service's position.
pub fn Team.add_service(edit self, take service: Service) -> Size {
  @services.push(service)
  @services.size - 1
}

pub fn Team.add(edit self, member: Size, level: Level, span: Span) {
  @services[member].add(level, span)
}

pub fn Team.spend_own(edit self) {
  for edit service in @services { service.spend_own() }
}

pub fn Team.clear(edit self) {
  for edit service in @services { service.clear() }
}
