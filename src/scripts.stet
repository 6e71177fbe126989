// The words of the errands and the stories. Each step takes a turn, at its place.
import ./stack { Fuel }
import ./village { Place }

// An errand is repaid in fuel. A story is its own reward.
pub type Kind = errand(gift: Fuel, count: Size) | story

pub table Script | kind: Kind         | title: Str                     | memory: Str {
  leaves         | :errand(:straw, 6) | "Wash leaves with Bống"        | "Washed forty leaves with little Bống."
  flour          | :errand(:husks, 8) | "Grind flour with Cô Hạnh"     | "Ground the offering flour with Cô Hạnh."
  pole           | :errand(:log, 5)   | "Raise Chú Tư's New Year pole" | "Raised the tallest pole in the village."
  calf           | :errand(:straw, 9) | "Find Anh Tuấn's calf"         | "Found the calf eating kumquats, and led her home."
  couplet        | :errand(:husks, 8) | "Take a couplet to Bà Nụ"      | "Took Bà Nụ her couplet, and read it to her."
  branch         | :errand(:log, 6)   | "Carry blossom to the hall"    | "Carried peach blossom to the hall's altar."
  boat           | :errand(:log, 6)   | "Bring in the last ferry"      | "Lit the last ferry in. Everyone got home."
  bell           | :errand(:log, 3)   | "Ring the midnight bell"       | "Rang in the New Year."
  prince         | :story             | "Hear how the cakes began"     | "Heard how Prince Lang Liêu made the first cakes."
  stove          | :story             | "Hear of the Kitchen Gods"     | "Heard why three stones hold up the pot."
  melon          | :story             | "Hear of the melon island"     | "Heard how Mai An Tiêm sent melons over the sea."
  demons         | :story             | "Hear of the Buddha's robe"    | "Heard how a robe's shadow won back the land."
  moon           | :story             | "Hear of the man in the moon"  | "Heard how Cuội rode a banyan to the moon."
}

pub fn Script.is_story(self) -> Bool { @kind is :story }

pub type Step = (Place, Str)

pub spec fn turns_to_take(steps: [Step]) -> Int {
  if steps.size <= 1 { return steps.size }
  1 + village.turns_between(steps[0].0.spot(), steps[1].0.spot()) + turns_to_take(steps[1..])
}

// Returns the turns that these steps take, with the walks between them.
pub fn turns_for(steps: [Step]) -> Int {
  claim result == turns_to_take(steps)

  var turns = steps.size
  for i in 1..steps.size {
    invariant turns - (steps.size - i + 1) + turns_to_take(steps[i - 1..]) == turns_to_take(steps)

    turns += village.distance(steps[i - 1].0.spot(), steps[i].0.spot())
  }

  turns
}

const leaves_steps: [Step] = [
  (:well, "Little Bống was told to wash forty leaves, and has washed four. You haul up a bucket."),
  (:well, "You scrub and she counts. She skips thirteen every time, so you wash an extra one."),
  (
    :well,
    "The leaves shine like fish. Bống solemnly pays you with the straw that she was sitting on.",
  ),
]

const flour_steps: [Step] = [
  (
    :mill,
    "Cô Hạnh has a baby on one arm and a millstone in the other hand. You take the millstone.",
  ),
  (:mill, "Round and round. The flour falls like drizzle, and the sound puts the baby to sleep."),
  (
    :mill,
    "\"That's enough for the altar,\" she whispers. \"Take a sack of husks. No, the big one.\"",
  ),
]

const pole_steps: [Step] = [
  (
    :joiner,
    "Chú Tư has cut a bamboo twice as tall as his house. \"It looked shorter in the grove.\"",
  ),
  (:joiner, "You tie on the clay chimes and the paper carp, while he digs the hole deeper."),
  (:joiner, "He pushes and you pull. It leans at the pigsty, thinks about it, and comes upright."),
  (:joiner, "The chimes ring high in the dark. He fills your arms with offcuts of jackfruit wood."),
]

const calf_steps: [Step] = [
  (
    :buffalo,
    "Anh Tuấn is holding a chewed rope. \"She bolted at the drums. Try Bà Nụ's, would you?\"",
  ),
  (
    :widow,
    "There she is, eating Bà Nụ's kumquat tree. You take her by the ear. Now back to the buffalo shed.",
  ),
  (
    :buffalo,
    "The calf trots to her mother as if it was all your fault. Anh Tuấn pulls down half a rick for you.",
  ),
]

const couplet_steps: [Step] = [
  (
    :scholar,
    "The old scholar's hands are too cold to grind his ink. You grind it, and he warms them on his tea.",
  ),
  (
    :scholar,
    "His brush stops shaking when it meets the red paper. \"For Bà Nụ. Carry it flat, it's still wet.\"",
  ),
  (
    :widow,
    "Bà Nụ can't read, so you say it: \"The old plum flowers again.\" \"Cheek,\" she says, and hangs it by her bed.",
  ),
]

const branch_steps: [Step] = [
  (
    :garden,
    "Ông Đào walks round his peach trees with a lamp. He can't bear to cut any of them. You choose.",
  ),
  (
    :garden,
    "He saws it off with his eyes shut, and chars the stem. \"To the hall, and don't run!\"",
  ),
  (
    :hall,
    "The elders count the buds, and declare a good year. They let you have the broken benches.",
  ),
]

const boat_steps: [Step] = [
  (
    :ferry,
    "There's mist on the river, and the last boat from town is lost in it. You hold up the lantern.",
  ),
  (
    :ferry,
    "An oar knocks. A rope comes out of the dark, and you lean back on it with all your weight.",
  ),
  (
    :ferry,
    "Nine people, two hens and a bicycle are home for Tết. The ferrywoman gives you her driftwood.",
  ),
]

const bell_steps: [Step] = [
  (
    :pagoda,
    "The nun is too small to swing the beam alone. You take the other rope, and wait for her nod.",
  ),
  (
    :pagoda,
    "The bell goes through you like water. Every dog barks, and every door opens. It's the New Year.",
  ),
  (
    :pagoda,
    "She gives you a green twig for luck, and because she has cooked cakes herself, some firewood.",
  ),
]

const prince_steps: [Step] = [
  (
    :widow,
    "Bà Nụ pokes her fire. \"King Hùng had many sons, and one throne. It would go to whoever brought the best dish.\"",
  ),
  (
    :widow,
    "\"Off they went, to the forests and the sea. But Lang Liêu was poor, and had nothing but his rice field.\"",
  ),
  (
    :widow,
    "\"A spirit came in his sleep. What's more precious than rice? it said. Who ever tires of it?\"",
  ),
  (
    :widow,
    "\"So he made one cake round like the sky, and one square like the earth, with beans and pork for all that lives.\"",
  ),
  (
    :widow,
    "\"The king ate, and was quiet, and gave him the kingdom. And he didn't leave HIS pot to go visiting.\"",
  ),
]

const stove_steps: [Step] = [
  (
    :hall,
    "The drummer lowers his voice. \"A man quarreled with his wife, and drove her out. In time she married a kinder one.\"",
  ),
  (
    :hall,
    "\"The first was sorry, and searched until he was a beggar. One day he begged at her door, and she fed him.\"",
  ),
  (
    :hall,
    "\"Her husband's step! She hid the beggar in the straw. And the husband, wanting ash for his field, set it alight.\"",
  ),
  (
    :hall,
    "\"She ran into the fire for the one, and the other ran in for her. Even Heaven didn't know where to look.\"",
  ),
  (
    :hall,
    "\"So they were made the Kitchen Gods, the three stones under every pot. They're minding yours now.\"",
  ),
]

const melon_steps: [Step] = [
  (
    :ferry,
    "The ferrywoman's father is mending a net. \"Mai An Tiêm said that all he had, he'd earned. The king heard of it.\"",
  ),
  (
    :ferry,
    "\"Let him earn a living on sand, then! And he was left on an island, with his family and a blunt knife.\"",
  ),
  (
    :ferry,
    "\"A white bird dropped some black seeds. What feeds a bird won't kill a man, he thought, and planted them.\"",
  ),
  (
    :ferry,
    "\"Green outside, red inside, and sweet! He scratched his name on the melons, and gave them to the tide.\"",
  ),
  (
    :ferry,
    "\"One washed up at the palace. The king ate it down to the rind, and sent a boat. It was late, like ours.\"",
  ),
]

const demons_steps: [Step] = [
  (
    :pagoda,
    "The novice has an audience of cats. \"Demons owned the land once. We'll take the tops of the crop, they said.\"",
  ),
  (
    :pagoda,
    "\"The Buddha said to plant sweet potatoes. Then we'll take the roots! said the demons. So he said to plant rice.\"",
  ),
  (
    :pagoda,
    "\"Tops AND roots! So, maize. At last the people asked to buy just the shade of one robe, hung on a bamboo.\"",
  ),
  (
    :pagoda,
    "\"The demons laughed, and signed. And the bamboo grew, and the shadow spread, and pushed them into the sea.\"",
  ),
  (
    :pagoda,
    "\"They may visit their graves at Tết. That's why we put up the poles: to show them where they can't come in.\"",
  ),
]

const moon_steps: [Step] = [
  (
    :garden,
    "Bà Đào is telling the grandchildren. \"Cuội the woodcutter saw a tiger bring her dead cub to life with a leaf.\"",
  ),
  (
    :garden,
    "\"He dug up that banyan, and planted it at home. Nobody in his village needed to die after that.\"",
  ),
  (
    :garden,
    "\"Only clean water, he told his wife, or it will fly. But she was forgetful, and it was washing day.\"",
  ),
  (:garden, "\"Up it went! Cuội hooked his axe in the roots, and he was too stubborn to let go.\""),
  (
    :garden,
    "\"He's on the moon yet, under his tree. There's no moon tonight, so he's come down to smell the cakes.\"",
  ),
]

pub table Script.steps(self) -> [Step] {
  :leaves  => leaves_steps
  :flour   => flour_steps
  :pole    => pole_steps
  :calf    => calf_steps
  :couplet => couplet_steps
  :branch  => branch_steps
  :boat    => boat_steps
  :bell    => bell_steps
  :prince  => prince_steps
  :stove   => stove_steps
  :melon   => melon_steps
  :demons  => demons_steps
  :moon    => moon_steps
}

test "every line fits in two rows of the screen" {
  expect each(Script.all).steps().all(step => step.1.char_count() <= 140)
}
