// The table of intended roles against guesses.
import icons { Icon }
import extra/data_table
import ../../src/results { Results }
import ./matrix_rows { MatrixRow }
import ./percentages { percent }

pub view Matrix(results: Results) {
  var is_by_role = false
  live roles = matrix_rows.column_roles(results)
  live rows = matrix_rows.rows(results, @is_by_role)
  live has_twins = matrix_rows.rows(results, true).size < results.outcomes.size

  // A role's column is known by its position, since a role's name could be any text.
  live columns = [data_table.column("role", "Meant as")]
    + List.filled_by(@roles.size, i => data_table.column("{i}", @roles[i], has_data: false))
    + [data_table.column("percent_right", "Right")]

  // One page has room for a whole wall, so the totals always follow the last sketch.
  var query = data_table.Query { page_size: 100 }
  live table = data_table.table(
    @rows,
    row => row.numbers.map(n => "{n}").join(","),
    @columns,
    @query,
    on.query: @query = value,
  )

  <section class.crowded={@roles.size > 8}>
    <header>
      <hgroup>
        <h2>"Intended roles against guesses"</h2>
        <p>"Each row is what the artist meant, and each column is what people chose."</p>
      </hgroup>
      if @has_twins {
        <div class="segmented" role="group" aria-label="Rows">
          <button aria-pressed={not @is_by_role} on.click={@is_by_role = false}>"By sketch"</button>
          <button aria-pressed={@is_by_role} on.click={@is_by_role = true}>"By role"</button>
        </div>
      }
    </header>
    <data_table.Table
      table={@table}
      label="Intended roles against guesses"
      cards={false}
      class="matrix pin-first"
    >
      view header(index, column) {
        if column.has_data {
          <data_table.Header table={@table} index={index} column={column}/>
        } else {
          <RoleHeader results={results} role={column.label}/>
        }
      }
      view row(index, row) {
        <data_table.TableRow table={@table} index={index} row={row} class="counts">
          view cell(record, field) {
            if field.to_int() is some(at) {
              <Count row={record} role={@roles[at]} count={record.counts[at]}/>
            } else if field == "role" {
              <RowLabel row={record}/>
            } else {
              "{record.percent_right}%"
            }
          }
        </data_table.TableRow>
        if index == @rows.size - 1 { <WrongGuesses results={results} roles={@roles}/> }
      }
    </data_table.Table>
    <Legend/>
  </section>
}

view RoleHeader(results: Results, role: Text) {
  live is_magnet = results.magnets.any(magnet => magnet.role == role)

  <th scope="col" class="guessed" class.magnet={@is_magnet}>
    <div>
      {role}
      if @is_magnet {
        <small><Icon name={icons.magnet}/>" magnet"</small>
      } else if matrix_rows.is_decoy(results, role) {
        <small>" decoy"</small>
      }
    </div>
  </th>
}

view RowLabel(row: MatrixRow) {
  <div class="row-label">
    <strong>{row.role}</strong>
    <span class="muted">" No. {row.numbers.map(number => "{number}").join(", ")}"</span>
  </div>
}

view Count(row: MatrixRow, role: Text, count: Int) {
  live is_confused = row.confused_with.has(role)

  <span
    class="count"
    class.right={role == row.role}
    class.confused={@is_confused}
    class.zero={count == 0}
    style.--share="{percent(count, row.counts.sum())}%"
  >
    if @is_confused {
      <Icon name={icons.arrow_left_right} role="img" aria-label="Confused both ways"/>
    }
    "{count}"
  </span>
}

view WrongGuesses(results: Results, roles: List<Text>) {
  <tr class="totals">
    <th scope="row">"Wrong guesses"</th>
    for role in roles {
      <td class.magnet={results.magnets.any(magnet => magnet.role == role)}>
        "{matrix_rows.wrong_guesses(results, role)}"
      </td>
    }
    <td></td>
  </tr>
}

view Legend() {
  <ul class="row legend">
    <li><span class="count right" style.--share="70%"></span>"Read as intended"</li>
    <li><span class="count" style.--share="50%"></span>"Taken for another role"</li>
    <li>
      <span class="count confused"><Icon name={icons.arrow_left_right}/></span>"Confused both ways"
    </li>
    <li>
      <span class="count magnet"><Icon name={icons.magnet}/></span>"Draws guesses from many roles"
    </li>
  </ul>
}
