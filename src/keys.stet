// When two items are the same model, or the same size. That has two senses, which differ for names
// such as Kelp Co's Otter and Kelp's Co Otter.
//
// To the shop, those are two models, so their counts and their gaps have to be kept apart.
// `model_key` and `size_key` match each name by itself.
//
// To staff, both read "Kelp Co Otter", and nothing on a page can tell them apart. So colors, and
// the rule that no two sizes have one name, go by `printed_model_key` and `printed_size_key`.
import ./names { name_key }
import ./stock { Item }

pub data ModelKey { maker: Text, model: Text }
pub data SizeKey { model: ModelKey, size: Text }
pub data PrintedKey { name: Text }

pub fn model_key(item: Item) -> ModelKey {
  // The claims about gaps use this key too, so this one keeps a slip here from changing them.
  claim result.maker == name_key(item.maker) and result.model == name_key(item.model)

  ModelKey { maker: name_key(item.maker), model: name_key(item.model) }
}

pub fn size_key(item: Item) -> SizeKey {
  SizeKey { model: model_key(item), size: name_key(item.size) }
}

pub fn printed_model_key(item: Item) -> PrintedKey {
  PrintedKey { name: name_key(item.model_name()) }
}

pub fn printed_size_key(item: Item) -> PrintedKey { PrintedKey { name: name_key(item.name()) } }
