// What a plant's genes make of its flower, and the odds of each flower in a cross.
//
// A flower has two traits. Each is set by two genes of its own, and all four genes are inherited
// independently, so the traits can be worked out one at a time.
import random { Rng }
import ./genes { Copies }

pub type Trait = color | shape

pub table Form | of: Trait {
  white        | :color
  yellow       | :color
  pink         | :color
  orange       | :color
  crimson      | :color
  flat         | :shape
  ruffled      | :shape
  spiky        | :shape
  pompon       | :shape
}

pub fn Trait.forms(self) -> List<Form> {
  claim every form: Form { result.has(form) == (form.of == self) }

  Form.all.filter(form => form.of == self)
}

// A plant's copies of one trait's two genes. With three or more copies, the `upper` gene masks the
// `lower` one. They're Red and Yellow for color, and Ball and Curl for shape.
pub data Dose { upper: Copies, lower: Copies }

pub const all_doses = List.filled_by(25, index => Dose { upper: index / 5, lower: index % 5 })

// The four genes, in the order of the table's columns.
pub table Gene | title: Str | of: Trait {
  red          | "Red"      | :color
  yellow       | "Yellow"   | :color
  ball         | "Ball"     | :shape
  curl         | "Curl"     | :shape
}

// This gene's count, in a dose of its own trait.
pub fn Gene.copies_in(self, dose: Dose) -> Copies {
  match self {
    :red | :ball => dose.upper
    :yellow | :curl => dose.lower
  }
}

pub data Plant { color: Dose, shape: Dose }

// What can be seen of a plant.
pub data Flower { color: Form, shape: Form } where color.of == :color and shape.of == :shape

pub table form_of(of: Trait, upper: Copies, lower: Copies) -> Form {
  :color | 0     | 0..=1 => :white
  :color | 0     | 2..=4 => :yellow
  :color | 1..=2 | 0..=1 => :pink
  :color | 1..=2 | 2..=4 => :orange
  :color | 3..=4 | _     => :crimson
  :shape | 0..=2 | 0..=1 => :flat
  :shape | 0..=2 | 2     => :ruffled
  :shape | 0..=2 | 3..=4 => :spiky
  :shape | 3..=4 | _     => :pompon
}

pub fn Dose.form(self, of: Trait) -> Form { form_of(of, @upper, @lower) }

pub fn Plant.dose(self, of: Trait) -> Dose {
  match of {
    :color => @color
    :shape => @shape
  }
}

// This plant's count of a gene.
pub fn Plant.copies(self, gene: Gene) -> Copies { gene.copies_in(@dose(gene.of)) }

pub fn Plant.flower(self) -> Flower {
  Flower { color: @color.form(:color), shape: @shape.form(:shape) }
}

pub fn Flower.form(self, of: Trait) -> Form {
  match of {
    :color => @color
    :shape => @shape
  }
}

pub fn Flower.shows(self, form: Form) -> Bool {
  claim result == (form == @color or form == @shape)

  @form(form.of) == form
}

// Whether some seedling of these parents has this form.
pub spec fn can_produce(mother: Dose, father: Dose, form: Form) -> Bool {
  any upper in 0..=4 {
    any lower in 0..=4 {
      genes.can_inherit(mother.upper, father.upper, upper)
        and genes.can_inherit(mother.lower, father.lower, lower)
        and form_of(form.of, upper, lower) == form
    }
  }
}

// Whether some seedling of these parents has this flower.
pub spec fn is_child(mother: Plant, father: Plant, flower: Flower) -> Bool {
  can_produce(mother.color, father.color, flower.color)
    and can_produce(mother.shape, father.shape, flower.shape)
}

fn inherit(mother: Dose, father: Dose, edit rng: Rng) -> Dose {
  upper = genes.inherit(mother.upper, father.upper, edit rng)
  lower = genes.inherit(mother.lower, father.lower, edit rng)
  Dose { upper, lower }
}

// Raises one seedling, and returns all that the grower can see of it.
pub fn breed(mother: Plant, father: Plant, edit rng: Rng) -> Flower {
  claim is_child(mother, father, result)

  color = inherit(mother.color, father.color, edit rng)
  shape = inherit(mother.shape, father.shape, edit rng)
  Plant { color, shape }.flower()
}

// Odds are exact. They count equally likely outcomes, of which a trait and a flower have this many.
pub const trait_outcomes = genes.outcomes * genes.outcomes
pub const flower_outcomes = trait_outcomes * trait_outcomes

// How many of the `trait_outcomes` give a seedling this form.
pub fn form_odds(mother: Dose, father: Dose, form: Form) -> Int {
  claim result >= 0
  claim (result > 0) == can_produce(mother, father, form)

  var total = 0
  for upper in 0..5 {
    for lower in 0..5 {
      if form_of(form.of, upper, lower) == form {
        total += genes.ways(mother.upper, father.upper, upper)
          * genes.ways(mother.lower, father.lower, lower)
      }
    }
  }

  total
}

// How many of the `flower_outcomes` give a seedling this flower.
pub fn flower_odds(mother: Plant, father: Plant, flower: Flower) -> Int {
  form_odds(mother.color, father.color, flower.color)
    * form_odds(mother.shape, father.shape, flower.shape)
}
