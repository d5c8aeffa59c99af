// The vault's varieties. There's one lot of each, and each crop's lots share a shelf. The names are
// those of real heirlooms, but everything that happens to them here is made up.
import ./crop { Crop }

pub const lots_per_shelf = 15
pub const shelves_per_freezer = 4
pub const freezer_count = 4
pub const lot_count = lots_per_shelf * shelves_per_freezer * freezer_count

pub type LotId = Int where 0 <= it < lot_count
pub type Freezer = Int where 0 <= it < freezer_count

pub const all_lots: List<LotId> = List.filled_by(lot_count, id => id)

pub fn crop_of(id: LotId) -> Crop { Crop.all[id / lots_per_shelf] }

pub fn freezer_of(id: LotId) -> Freezer { id / (lots_per_shelf * shelves_per_freezer) }

pub fn freezer_name(freezer: Freezer) -> Text { "Freezer {freezer + 1}" }

// A name such as "Red Fife".
pub fn name_of(id: LotId) -> Text { names[id] }

// A name such as "Red Fife wheat".
pub fn full_name_of(id: LotId) -> Text { "{names[id]} {crop_of(id).noun}" }

const names: List<Text> = Crop.all.flat_map(crop => names_on_shelf(crop))

fn names_on_shelf(crop: Crop) -> List<Text> {
  varieties(crop).replace("\n", ",").split(',').list().map(name => "{name.trim()}")
}

fn varieties(crop: Crop) -> Str {
  match crop {
    :wheat => """
      Red Fife, Turkey Red, Sonora, Marquis, Banatka
      Rouge de Bordeaux, Squareheads Master, April Bearded, Öland, Hen Gymro
      Purple Straw, Gentil Rosso, Blue Cone, Federation, Red Lammas
      """
    :barley => """
      Bere, Chevallier, Plumage Archer, Haná, Spratt
      Maris Otter, Goldthorpe, Purple Tibetan, Arabian Blue, Black Hulless
      Sheba, Oderbrucker, Manchuria, Scotch Annat, Old Irish
      """
    :maize => """
      Bloody Butcher, Hopi Blue, Glass Gem, Oaxacan Green, Golden Bantam
      Country Gentleman, Mandan Bride, Jimmy Red, Floriani, Abenaki Calais
      Black Aztec, Stowell’s Evergreen, Hickory King, Otto File, Wapsie Valley
      """
    :lettuce => """
      Tennis Ball, Forellenschluss, Deer Tongue, Reine des Glaces, Rouge d’Hiver
      Tom Thumb, Grandpa Admire’s, Bronze Arrow, Drunken Woman, May Queen
      Paris White, Lollo Rossa, Sucrine, Cracoviensis, Bath Cos
      """
    :bean => """
      Jacob’s Cattle, Lazy Housewife, Mother Stallard, Hidatsa Shield, Tiger’s Eye
      Mayflower, Rattlesnake, Calypso, Tarbais, Zolfino
      Dragon Tongue, Hutterite Soup, Turkey Craw, Coco de Paimpol, Tolosa Black
      """
    :cabbage => """
      January King, Jersey Wakefield, Brunswick, Winnigstadt, Late Flat Dutch
      Mammoth Red Rock, Filderkraut, Cuor di Bue, Enkhuizen Glory, Kalibos
      Aubervilliers, Danish Ballhead, Ormskirk, Shetland, Quintal d’Alsace
      """
    :kale => """
      Nero di Toscana, Thousand Headed, Jersey Walking Stick, Sutherland, Pentland Brig
      Westland Winter, Lerchenzungen, Cottagers, Madeley, Dwarf Scotch
      Ostfriesische Palme, Galega, Marrow Stem, Baltic Red, Spigariello
      """
    :rice => """
      Carolina Gold, Kalanamak, Vialone Nano, Bomba, Kamenoo
      Gobindobhog, Pokkali, Navara, Chak-hao, Mappillai Samba
      Duborskian, Omachi, Tinawon, Hassawi, Balilla
      """
    :pea => """
      Alderman, Blauwschokker, Carlin, Golden Sweet, Champion of England
      Ne Plus Ultra, Prince Albert, Kelvedon Wonder, Carouby, Little Marvel
      Prussian Blue, Magnum Bonum, Roveja, Lancashire Lad, Corne de Bélier
      """
    :beet => """
      Chioggia, Bull’s Blood, Crapaudine, Detroit Dark Red, Flat of Egypt
      Cylindra, Early Wonder, Lutz Green Leaf, Albina Vereduna, Burpee’s Golden
      Blood Turnip, Cheltenham, MacGregor’s, Mammoth Long Red, Eckendorf
      """
    :chard => """
      Fordhook Giant, Lucullus, Ruby Red, Flamingo, Oriole
      Five Color, Bionda di Lyon, Verde da Taglio, Argentata, Barese
      Perpetual, Glatter Silber, Vulcan, Canary Yellow, Monstruoso
      """
    :onion => """
      Ailsa Craig, Red Wethersfield, Walla Walla, Tropea, Borettana
      Roscoff, Zittauer, Australian Brown, Paille des Vertus, Southport Globe
      Stuttgarter, Up-to-Date, Danvers Yellow, Cévennes, Long Florence
      """
    :tomato => """
      Brandywine, Cherokee Purple, Mortgage Lifter, Black Krim, San Marzano
      Paul Robeson, Marmande, Amish Paste, Yellow Pear, Stupice
      Costoluto, Aunt Ruby’s, Jaune Flamme, Reisetomate, Nebraska Wedding
      """
    :pumpkin => """
      Connecticut Field, Winter Luxury, Small Sugar, Styrian Hulless, Long Pie
      Howden, Lady Godiva, Kakai, Omaha, Jack Be Little
      Touraine, Tatume, Kamo Kamo, Early Sweet Sugar, Algonquian
      """
    :squash => """
      Costata Romanesco, Delicata, Yellow Crookneck, Table Queen, Ronde de Nice
      White Scallop, Thelma Sanders, Cocozelle, Black Beauty, Benning’s Green Tint
      Sweet Dumpling, Gill’s Golden Pippin, Mandan, Lemon, Rugosa Friulana
      """
    :carrot => """
      Danvers, Chantenay, Oxheart, Scarlet Nantes, Jaune du Doubs
      Paris Market, Saint Valery, Long Orange, Küttiger, Pusa Asita
      Kintoki, Altringham, Early Horn, White Belgian, Polignano
      """
  }
}

test "every shelf is full, and no two lots have the same name" {
  for crop in Crop.all { expect names_on_shelf(crop).size == lots_per_shelf }
  expect Set.of(names).size == lot_count
}

test "a lot's number says what it is, and where it's kept" {
  expect (full_name_of(0), freezer_of(0)) == ("Red Fife wheat", 0)
  expect (full_name_of(59), freezer_of(59)) == ("Bath Cos lettuce", 0)
  expect (full_name_of(60), freezer_of(60)) == ("Jacob’s Cattle bean", 1)
  expect (full_name_of(239), freezer_of(239)) == ("Polignano carrot", 3)
}
