// Where moderators list the products and who makes them.
import calls
import fields
import icons { Icon }
import extra/data_table
import widgets/dialog
import ../../src/catalog { Listing }
import ../../src/makers
import ../../src/shown { Named }
import ./catalog_forms { NewMakerForm, ProductDialog, RenameMakerForm }
import ./layout { IconButton, PageLayout }
import ./part_picture { PartPicture }

view CatalogScreen() at "/catalog" in PageLayout {
  live listings = await Server.catalog.products()
  live all_makers = await Server.makers.list()
  var is_adding = false
  var editing_id: Text? = none

  <title>"Catalog"</title>
  <header>
    <hgroup>
      <h1>"Catalog"</h1>
      <p>
        "What members can review, and who makes it. A product's partners are on its own screen."
      </p>
    </hgroup>
    <button class="primary" disabled={@all_makers.is_empty()} on.click={@is_adding = true}>
      <Icon name={icons.plus}/>
      "Add a product"
    </button>
  </header>
  <div class="columns">
    <section class="wide">
      <h2>"Products"</h2>
      <ProductTable listings={@listings} all_makers={@all_makers} on.edit={@editing_id = value}/>
    </section>
    <section>
      <h2>"Makers"</h2>
      <NewMakerForm/>
      <ul class="list" tabindex="-1">
        for maker in @all_makers { <MakerRow maker={maker}/> }
      </ul>
    </section>
  </div>
  if @is_adding {
    <ProductDialog listing={none} all_makers={@all_makers} on.close={@is_adding = false}/>
  }
  if @listings.first_where(it => it.id == @editing_id) is some(listing) {
    <ProductDialog listing={listing} all_makers={@all_makers} on.close={@editing_id = none}/>
  }
}

data Row { name: Text, maker: Text, kind: Text, listing: Listing }

Row is fields.Fields

view ProductTable(listings: List<Listing>, all_makers: List<Named>, on.edit: Text) {
  live rows = listings.map(listing => Row {
    name: listing.details.name,
    maker: all_makers.first_where(it => it.id == listing.details.maker_id)?.name else "",
    kind: listing.details.category.label,
    listing,
  })

  live columns = [
    data_table.column("name", "Product"),
    data_table.column("maker", "Maker"),
    data_table.column("kind", "Kind"),
    data_table.actions_column("Actions", width: 96),
  ]
  live table = data_table.table(@rows, row => row.listing.id, @columns)
  live hint = if all_makers.is_empty() { "Add a maker first." } else { "No products yet." }

  <data_table.Search table={@table} label="Search products"/>
  <data_table.Table table={@table} label="Products" empty={@hint}>
    view cell(row, field) {
      match field {
        "name" => <a class="row-link pictured" href="/products/{row.listing.id}">
          <PartPicture
            category={row.listing.details.category}
            color={row.listing.details.color}
            size={26}
          />
          <span class="name">{row.name}</span>
        </a>
        "maker" => <span class="name">{row.maker}</span>
        "actions" => <ProductButtons listing={row.listing} on.edit={on.edit(row.listing.id)}/>
        else => "{@table.cell_text(row, field)}"
      }
    }
  </data_table.Table>
  if @table.page_count > 1 { <data_table.Footer table={@table}/> }
}

view ProductButtons(listing: Listing, on.edit) {
  live decision = calls.deciding_on(listing)
  live name = listing.details.name

  <span class="buttons">
    <IconButton label="Edit {@name}" icon={icons.pencil} on.click={on.edit()}/>
    <IconButton
      label="Remove {@name}"
      icon={icons.trash_2}
      on.click={
        if await confirm_removal(@name) { await Server.catalog.remove_product(@decision.seen) }
      }
    />
  </span>
}

view MakerRow(maker: Named) {
  live decision = calls.deciding_on(maker)
  var is_renaming = false

  <li tabindex="-1">
    if @is_renaming {
      <RenameMakerForm maker={maker} on.close={@is_renaming = false}/>
    } else {
      <div>{maker.name}</div>
      <IconButton label="Rename {maker.name}" icon={icons.pencil} on.click={@is_renaming = true}/>
      <IconButton
        label="Remove {maker.name}"
        icon={icons.trash_2}
        on.click={
          if await confirm_removal(maker.name) { await Server.catalog.remove_maker(@decision.seen) }
        }
      />
    }
  </li>
}

fn confirm_removal(name: Str) -> Bool {
  await dialog.confirm("Remove {name} from the catalog?", accept: "Remove", is_destructive: true)
}
