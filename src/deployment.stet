// The regions that this server was started with.
import settings
import server/config
import ./names { Region }
import ./problems

pub data Deployment { regions: List<Region> }

pub fn from_settings() -> Deployment {
  var regions = List<Region>()
  for name in config.list("REGIONS") {
    region = Region.of(name)
      else fail config.invalid("REGIONS", "has a name that isn't small letters, digits, _ and -")
    if regions.has(region) { fail config.invalid("REGIONS", "names a region twice") }
    regions.push(region)
  }

  if regions.is_empty() {
    fail config.invalid("REGIONS", "is required, as in REGIONS=de,fr,us")
  }

  Deployment { regions }
}

// Refuses the request if its `field` names a region that the server doesn't have.
pub fn check_region(field: Str, region: Region) {
  if not settings.Given<Deployment>.get().regions.has(region) {
    fail problems.invalid(field, "There is no region {region}.")
  }
}
