// Every maker side by side, and one maker's products and ties.
import extra/data_table
import ../../src/account
import ../../src/makers { Summary }
import ./declare_form { DeclareButton }
import ./layout { PageLayout }
import ./partnership_table { PartnershipTable }
import ./standings_table { StandingsTable }
import ./tie_table { TieTable }
import ./wording { rating_text }

view MakersScreen() at "/makers" in PageLayout {
  live summaries = await Server.makers.summaries()
  live columns = [
    data_table.column("name", "Maker"),
    data_table.column("products", "Products"),
    data_table.column("partner_products", "Partner in"),
    data_table.column("tied_members", "Members with ties"),
    data_table.column("marked", "Marked reviews"),
    data_table.column("marked_average", "Marked average"),
    data_table.column("independent_average", "Independent average"),
  ]
  live table = data_table.table(@summaries, maker => maker.id, @columns)

  <title>"Makers"</title>
  <header>
    <hgroup>
      <h1>"Makers"</h1>
      <p>"How members with ties rate each maker, next to how everyone else does."</p>
    </hgroup>
  </header>
  <data_table.Table table={@table} label="Makers" empty="No makers have been listed yet.">
    view cell(maker, field) {
      match field {
        "name" => <a class="row-link name" href="/makers/{maker.id}">{maker.name}</a>
        "marked" => "{maker.marked} of {maker.reviews}"
        "marked_average" => <strong class="tied">{rating_text(maker.marked_average)}</strong>
        "independent_average" => <strong class="independent">
          {rating_text(maker.independent_average)}
        </strong>
        else => "{@table.cell_text(maker, field)}"
      }
    }
  </data_table.Table>
  if @table.page_count > 1 { <data_table.Footer table={@table}/> }
}

view MakerScreen(id: Text) at "/makers/{id}" in PageLayout {
  live page = await Server.makers.page(id)
  live me = await Server.account.me()
  live is_only_a_partner = @page.standings.is_empty() and not @page.partnerships.is_empty()

  <title>{@page.summary.name}</title>
  <header>
    <hgroup>
      <h1>{@page.summary.name}</h1>
      <p>
        "A tie to this company counts for all of its products, and for those that it's a partner in."
      </p>
    </hgroup>
    if @me is not none { <DeclareButton maker_id={id}/> }
  </header>
  if not @is_only_a_partner {
    <Figures maker={@page.summary}/>
    <section>
      <h2>"Products"</h2><StandingsTable standings={@page.standings} of_one_maker={true}/>
    </section>
  }
  if not @page.partnerships.is_empty() {
    <section>
      <hgroup>
        <h2>"Partner in"</h2>
        <p>
          "Other makers' products that it sells, builds or designs."
          if not @is_only_a_partner { " The figures above leave these out." }
        </p>
      </hgroup>
      <PartnershipTable partnerships={@page.partnerships}/>
    </section>
  }
  <section>
    <h2>"Members' ties"</h2>
    if @is_only_a_partner {
      <dl class="stats"><TiedMembers maker={@page.summary}/></dl>
    }
    <TieTable ties={@page.ties} scope={:one_maker}/>
  </section>
}

view TiedMembers(maker: Summary) {
  <div><dt>"Members with ties"</dt><dd>"{maker.tied_members}"</dd></div>
}

view Figures(maker: Summary) {
  <dl class="stats">
    <TiedMembers maker={maker}/>
    <div><dt>"Marked reviews"</dt><dd>"{maker.marked} of {maker.reviews}"</dd></div>
    <div><dt>"Marked average"</dt><dd class="tied">{rating_text(maker.marked_average)}</dd></div>
    <div>
      <dt>"Independent average"</dt>
      <dd class="independent">{rating_text(maker.independent_average)}</dd>
    </div>
  </dl>
}
