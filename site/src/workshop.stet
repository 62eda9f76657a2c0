// The cobbler's own settings, which are kept from day to day.
import storage
import ./mm { Thickness }
import ./shelf
import ./shoe { Material }
import ./stance { Tolerances }

live saved_tolerances = storage.slot("tolerances", Tolerances {})
live saved_stock = storage.slot("shelf", shelf.usual())

pub live tolerances = @saved_tolerances.value
pub live stock = @saved_stock.value

pub fn set_tolerances(chosen: Tolerances) { @saved_tolerances.set(chosen) }

pub fn restock(material: Material, thicknesses: List<Thickness>) {
  @saved_stock.change(it => it.restock(material, thicknesses))
}
