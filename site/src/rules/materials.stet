// What can be hung, and the terms on which it's supplied. Lengths are in centimeters.
import json { Json }

pub table Flower  | label: Str {
  orange_marigold | "Orange marigold"
  yellow_marigold | "Yellow marigold"
  rose            | "Rose"
  jasmine         | "Jasmine"
  mango_leaf      | "Mango leaf"
}

pub table Lamp | label: Str {
  fairy        | "Fairy lights"
  festoon      | "Festoon bulbs"
  colored      | "Colored bulbs"
}

pub type Material = garland(Flower) | lights(Lamp)

pub const all_materials: List<Material> =
  Flower.all.map(flower => Material.garland(flower)) + Lamp.all.map(lamp => Material.lights(lamp))

pub fn Material.label(self) -> Str {
  match self {
    :garland(flower) => flower.label
    :lights(lamp) => lamp.label
  }
}

// How far a strand reaches from its thread, on every side.
pub table thickness(material: Material) -> Int {
  :garland(_) => 5
  :lights(_)  => 3
}

pub const shortest_stock = 30
pub const longest_stock = 5000
pub const most_fresh_days = 30
pub const highest_price = 100_000
pub const most_allowance = 200

pub type StockLength = Int where shortest_stock <= it <= longest_stock

// The day of delivery counts, so flowers that are fresh for one day are never used again.
pub type FreshDays = Int where 1 <= it <= most_fresh_days

pub type Rupees = Int where 0 <= it <= highest_price

// What it takes to tie one end of a strand.
pub type Allowance = Int where 0 <= it <= most_allowance

// The price is for one stock length.
pub data Terms {
  stock_length: StockLength,
  fresh_days: FreshDays,
  price: Rupees,
  allowance: Allowance = 0,
}

pub data Supplies is Json {
  flowers: Map<Flower, Terms> = Map(),
  // Light strings come in multiples of this length.
  light_step: StockLength = 500,
  light_allowance: Allowance = 0,
}

pub fn Supplies.terms(self, flower: Flower) -> Terms {
  // What was entered for this flower is what counts.
  claim if @flowers.get(flower) is some(entered) { result == entered }

  @flowers.get(flower) else usual_terms(flower)
}

table usual_terms(flower: Flower) -> Terms {
  :orange_marigold or :yellow_marigold => Terms { stock_length: 150, fresh_days: 2, price: 60 }
  :rose                                => Terms { stock_length: 100, fresh_days: 1, price: 180 }
  :jasmine                             => Terms { stock_length: 100, fresh_days: 1, price: 140 }
  :mango_leaf                          => Terms { stock_length: 200, fresh_days: 3, price: 40 }
}

// How many whole stock lengths it takes to make up a length.
pub fn whole_lengths(length: Size, stock_length: StockLength) -> Size {
  // They're enough, and one fewer wouldn't be.
  claim result * stock_length >= length
  claim (result - 1) * stock_length < length

  (length + stock_length - 1) / stock_length
}

expect whole_lengths(0, 150) == 0
expect whole_lengths(300, 150) == 2
expect whole_lengths(301, 150) == 3
