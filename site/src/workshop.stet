// The cobbler's own settings, which are kept from day to day.
import storage
import ./glossary { Entry, Glossary }
import ./mm { Thickness }
import ./phrases { Phrasebook }
import ./shelf
import ./shoe { Material }
import ./stance { Tolerances }

live saved_tolerances = storage.slot("tolerances", Tolerances {})
live saved_stock = storage.slot("shelf", shelf.usual())
live saved_words = storage.slot("words", Glossary())

pub live tolerances = @saved_tolerances.value
pub live stock = @saved_stock.value
pub live taught = @saved_words.value
pub live phrasebook = Phrasebook(@taught)

pub fn set_tolerances(chosen: Tolerances) { @saved_tolerances.set(chosen) }

pub fn restock(material: Material, thicknesses: List<Thickness>) {
  @saved_stock.change(it => it.restock(material, thicknesses))
}

pub fn teach(entry: Entry, replacing: Text?) {
  @saved_words.change(it => it.teach(entry, replacing: replacing))
}

pub fn forget(phrase: Str) { @saved_words.change(it => it.forget(phrase)) }
