// Delivery zones: where the shop delivers, from which warehouses, and for how much.
import json { Json }
import server/store
import ./catalog { Code, Kind }
import ./money { Price }
import ./places { Area }

pub type ShippedKind = Kind where it is not :download, "must be parcel or bulky"
pub type Days = Int where 0 <= it <= 365

// One way to send one kind of goods from one warehouse.
pub data Service is Json {
  warehouse: Code,
  kind: ShippedKind,
  method: Code,
  days: Days,
  base_cents: Price,
  per_unit_cents: Price = 0,
}

// A shipment is named for its source and not its contents, so it keeps its name through an edit.
pub fn shipment_id(warehouse: Code, kind: ShippedKind) -> Text { "{warehouse}.{kind.name}" }

pub spec fn Service.is_picked(self, picks: Map<Text, Code>) -> Bool {
  picks.get(shipment_id(@warehouse, @kind)) == @method
}

pub type Areas = List<Area> where 1 <= it.size <= 1000, "must have 1 to 1,000 areas"

pub type Services = List<Service>
  where it.size <= 100 and are_distinct(it),
    "must have up to 100 services, each with its own warehouse, kind and method"

fn are_distinct(services: [Service]) -> Bool {
  Set.of(services.map(service => (service.warehouse, service.kind.name, service.method))).size
    == services.size
}

// Of two warehouses that would do equally well, the one that's listed first is used. A zone with no
// services cuts its areas out of a wider zone.
pub data Zone is Json { areas: Areas, services: Services }

pub data ZoneIndexes { area: store.Index<(Text, Text)> }

pub ZoneIndexes is store.Indexes<Code, Zone> {
  // No area is in two zones, so there's never a tie for an address.
  fn add_keys(edit self, _id: Code, zone: Zone) {
    claim every key: (Text, Text) {
      @area.has(key)
        == ((old @area).has(key)
          or any area in zone.areas { key == (area.country, area.postcode_prefix) })
    }

    for area in zone.areas { @area.add_unique((area.country, area.postcode_prefix)) }
  }
}
