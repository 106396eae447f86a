// Wording that several screens share.
import ../../src/roles { Role }

pub table role_title(role: Role) -> Str {
  :newcomer  => "Waiting to be let in"
  :developer => "Developer"
  :lead      => "Quality lead"
}
