// The catalog that a new visitor starts with. Its garden machines are made up.
import ./rules/catalog { Catalog, Category, Cents, Model, Part }
import ./rules/links { Item, Link, ModelCode, PartNumber, Quantity, Replacement, Scope }

// A batch to try discontinuing, which strands some machines and reroutes others.
pub const closing_supplier: List<PartNumber> = ["12-0451", "18-5520", "73-4419"]

pub fn catalog() -> Catalog {
  var made = Catalog.empty()
  add_machines(edit made)
  add_spindles(edit made)
  add_blades(edit made)
  add_engine_parts(edit made)
  add_drive_parts(edit made)
  made
}

fn add_machines(edit to: Catalog) {
  machine(
    edit to,
    "GT-12",
    "Garden tractor",
    "1988–1994",
    "41-2207 45-0310 33-1050 27-3300 30-0815 12-0448 18-5520 52-7701",
  )
  machine(
    edit to,
    "GT-16",
    "Estate tractor",
    "1993–2001",
    "41-2207B 45-0310 33-1075 27-3390 30-0815 12-0448 18-5520 24-1100",
  )
  machine(
    edit to,
    "RM-30",
    "Riding mower",
    "1992–2003",
    "41-2207 45-0312 27-3390 30-0816 12-0451 52-7740",
  )
  machine(
    edit to,
    "RT-5",
    "Rotary tiller",
    "1990–1999",
    "47-0900 33-1050 27-3300 30-0816 20-6203 24-1100",
  )
  machine(
    edit to,
    "SB-24",
    "Snow blower",
    "1995–2008",
    "33-1075 27-3390 12-0451 18-5520 20-6203 49-2210",
  )
}

fn add_spindles(edit to: Catalog) {
  gone(edit to, "41-2207", "Deck spindle assembly", :spindle)
  gone(edit to, "41-2207B", "Greasable spindle assembly", :spindle)
  gone(edit to, "58-1140", "Three-bolt housing", :bracket)
  sold(edit to, "58-1152", "Spindle shaft", :spindle, 2450)
  gone(edit to, "20-6203", "Shielded bearing", :bearing)
  sold(edit to, "20-6204", "Sealed bearing", :bearing, 875)
  sold(edit to, "73-4410", "Four-bolt housing", :bracket, 3890)
  sold(edit to, "73-4412", "Low-profile housing", :bracket, 3400)
  gone(edit to, "73-4418", "Deck adapter kit", :bracket)
  sold(edit to, "73-4419", "Deck adapter plate", :bracket, 1420)
  sold(edit to, "90-0820", "Flange bolt, M8", :fastener, 65)

  link(edit to, "41-2207", :one_way("41-2207B"), "1993: a grease fitting was added.")
  link(
    edit to,
    "41-2207B",
    :set([of(1, "58-1140"), of(1, "58-1152"), of(2, "20-6203")]),
    "2002: no longer sold assembled.",
  )
  link(
    edit to,
    "58-1140",
    :adapted("73-4410", of(1, "73-4418")),
    "2011: the bolt pattern changed.",
    only: ["GT-12", "GT-16"],
  )
  link(edit to, "58-1140", :one_way("73-4412"), "Too short for a tractor's deck.", only: ["RM-30"])
  link(edit to, "73-4418", :set([of(1, "73-4419"), of(4, "90-0820")]))
  link(edit to, "20-6203", :both_ways("20-6204"))
}

fn add_blades(edit to: Catalog) {
  gone(edit to, "45-0310", "Blade service kit", :blade)
  gone(edit to, "45-0312", "Standard blade", :blade)
  sold(edit to, "75-0312", "High-lift blade", :blade, 1795)
  gone(edit to, "45-0319", "Blade bolt pack", :fastener)
  sold(edit to, "90-1030", "Blade bolt, M10", :fastener, 180)
  sold(edit to, "90-1031", "Cupped washer", :seal, 45)
  gone(edit to, "47-0900", "Welded tine rotor", :blade)
  sold(edit to, "77-0901", "Left tine", :blade, 940)
  sold(edit to, "77-0902", "Right tine", :blade, 940)
  sold(edit to, "49-2210", "Shear pin", :fastener, 210)

  link(
    edit to,
    "45-0310",
    :set([of(2, "45-0312"), of(2, "45-0319")]),
    "For the two-blade deck.",
    only: ["GT-12"],
  )
  link(
    edit to,
    "45-0310",
    :set([of(3, "45-0312"), of(3, "45-0319")]),
    "For the three-blade deck.",
    only: ["GT-16"],
  )
  link(edit to, "45-0312", :one_way("75-0312"))
  link(edit to, "45-0319", :set([of(1, "90-1030"), of(2, "90-1031")]))
  link(
    edit to,
    "47-0900",
    :set([of(4, "77-0901"), of(4, "77-0902"), of(8, "90-0820")]),
    "2004: tines now bolt on.",
  )
}

fn add_engine_parts(edit to: Catalog) {
  gone(edit to, "33-1050", "Float carburetor", :fuel)
  gone(edit to, "33-1075", "Fixed-jet carburetor", :fuel)
  sold(edit to, "66-2300", "Low-emission carburetor", :fuel, 8900)
  sold(edit to, "66-2310", "Intake spacer", :seal, 1150)
  sold(edit to, "66-2350", "Cold-weather carburetor", :fuel, 9600)
  gone(edit to, "27-3300", "Points and coil", :ignition)
  gone(edit to, "27-3390", "Solid-state coil", :ignition)
  sold(edit to, "71-9000", "Digital ignition module", :ignition, 5425)
  sold(edit to, "71-9012", "Two-pin wiring adapter", :cable, 690)
  gone(edit to, "30-0815", "Oiled air filter", :filter)
  gone(edit to, "30-0816", "Dry air filter", :filter)
  sold(edit to, "64-0820", "Paper filter element", :filter, 1225)
  sold(edit to, "64-0821", "Foam pre-cleaner", :filter, 395)
  sold(edit to, "24-1100", "Crankshaft oil seal", :seal, 560)

  link(edit to, "33-1050", :one_way("33-1075"), "1993: the main jet can't be adjusted.")
  link(
    edit to,
    "33-1075",
    :adapted("66-2300", of(1, "66-2310")),
    "The spacer fouls the tiller's frame.",
    only: ["GT-12", "GT-16"],
  )
  link(edit to, "33-1075", :one_way("66-2350"), only: ["SB-24"])
  link(edit to, "27-3300", :one_way("27-3390"))
  link(edit to, "27-3390", :adapted("71-9000", of(1, "71-9012")), "2009: the plug changed.")
  link(edit to, "30-0815", :both_ways("30-0816"))
  link(edit to, "30-0815", :set([of(1, "64-0820"), of(1, "64-0821")]))
}

fn add_drive_parts(edit to: Catalog) {
  gone(edit to, "12-0448", "Twin drive belt", :belt)
  sold(edit to, "12-0451", "Wrapped V-belt", :belt, 1640)
  sold(edit to, "62-0451", "Aramid V-belt", :belt, 2280)
  sold(edit to, "18-5520", "Steel idler pulley", :pulley, 1975)
  sold(edit to, "68-5525", "Composite idler pulley", :pulley, 1490)
  sold(edit to, "68-5530", "Reducing bushing", :bearing, 185)
  sold(edit to, "52-7701", "Short throttle cable", :cable, 1310)
  gone(edit to, "52-7740", "Long throttle cable", :cable)

  link(edit to, "12-0448", :set([of(2, "12-0451")]), "Fit the two as a pair.")
  link(edit to, "12-0451", :both_ways("62-0451"))
  link(
    edit to,
    "18-5520",
    :adapted("68-5525", of(2, "68-5530")),
    "The new one can't be used in frost.",
    only: ["GT-12", "GT-16"],
  )
  link(
    edit to,
    "52-7701",
    :one_way("52-7740"),
    "The long one can be looped, but the short one can't be stretched.",
  )
}

fn machine(edit to: Catalog, code: Str, name: Str, years: Str, manual: Str) {
  to.models[code] = Model { name, years, manual: manual.words().list().map(word => Text(word)) }
}

fn sold(edit to: Catalog, number: Str, name: Str, category: Category, cents: Cents) {
  to.parts[number] = Part { name, category, cents, is_on_sale: true }
}

fn gone(edit to: Catalog, number: Str, name: Str, category: Category) {
  to.parts[number] = Part { name, category, is_on_sale: false }
}

fn link(
  edit to: Catalog,
  original: Str,
  replacement: Replacement,
  note: Str = "",
  only: List<ModelCode>? = none,
) {
  scope: Scope = if only is some(models) { :only(models) } else { :all_models }
  to.links.push(Link { id: to.links.size + 1, original, replacement, scope, note })
}

fn of(quantity: Quantity, part: Str) -> Item { Item { part, quantity } }
