// What the demo learns from. The package's tests use these too, and record their odds.

import chains { Chain, Settings }

pub const names = """
  adriana alessia amalia amelia anastasia antonia ariadne aurelia beatrice camilla carolina
  cassandra cecilia celeste claudia cordelia cornelia daniela delia eleanor elena eliana emilia
  fiona flavia gabriela helena isabella isadora juliana lavinia leonora liliana lorena lucia lucinda
  madeline magdalena marcela margaret mariana marina matilda melania melinda melissa miranda mirella
  natalia nerissa octavia olivia ophelia paloma rosalind sabrina selena serena silvia sofia
  tatiana theodora valentina valeria veronica victoria viviana
  """

pub const tunes: List<Text> = [
  "C C G G A A G F F E E D D C",
  "E D C D E E E D D D E G G E D C D E E E E D D E D C",
  "E E F G G F E D C C D E D C C",
  "C D E C C D E C E F G E F G G A G F E C",
]

pub type Page = home | search | product | cart | checkout | help

pub fn chain_of_tunes() -> Chain<Text> {
  var chain = Chain<Text>.new()
  for tune in tunes { chain.learn(tune.words().map(note => copy note)) }
  chain
}

pub fn chain_of_visits() -> Chain<Page> {
  var chain = Chain<Page>.new(Settings { max_context: 1 })
  chain.learn([:home, :search, :product, :search, :product, :cart, :checkout])
  chain.learn([:home, :help])
  chain.learn([:home, :product, :cart, :help, :home])
  chain
}
