// A line drawing for each category of part, in the manner of an old manual.
import ../rules/catalog { Category }

pub view Drawing(category: Category) {
  <svg class="drawing" viewBox="0 0 48 48" aria-hidden="true"><path d={outline(category)}/></svg>
}

table outline(category: Category) -> Literal {
  :belt     => "M17 11 40 17a7 7 0 0 1 0 14L17 37a13 13 0 1 1 0-26ZM16 15l23 6a3 3 0 0 1 0 6l-23 6a9 9 0 1 1 0-18Z"
  :pulley   => "M24 5a19 19 0 1 0 .01 0M24 9a15 15 0 1 0 .01 0M24 19a5 5 0 1 0 .01 0M24 9v10M28.3 26.5 37 31.5M19.7 26.5 11 31.5"
  :bearing  => "M24 5a19 19 0 1 0 .01 0M24 17a7 7 0 1 0 .01 0M24 8a3 3 0 1 0 .01 0M24 34a3 3 0 1 0 .01 0M35 14.5a3 3 0 1 0 .01 0M35 27.5a3 3 0 1 0 .01 0M13 14.5a3 3 0 1 0 .01 0M13 27.5a3 3 0 1 0 .01 0"
  :spindle  => "M21 13V3h6v10M21 7h6M17 13h14l3 16H14ZM6 29h36v5H6ZM19 34v5h10v-5M22 39v6h4v-6M11 29v5M37 29v5"
  :blade    => "M3 31 37 9l8 8L11 39ZM24 21.5a2.5 2.5 0 1 0 .01 0M6 34l9-6-2-3.5M42 14l-9 6 2 3.5"
  :fuel     => "M9 14h30v14H9ZM5 10h4v22H5ZM39 12h4v18h-4ZM16 28v7q0 5 5 5h6q5 0 5-5v-7M22 40v4h4v-4M24 14V6h9M20 25l8-8"
  :filter   => "M7 13a17 6 0 1 0 34 0 17 6 0 1 0-34 0v22a17 6 0 0 0 34 0V13M17 13a7 2 0 1 0 14 0 7 2 0 1 0-14 0M12 21v15M18 22v15M24 23v15M30 22v15M36 21v15"
  :ignition => "M16 14h14v16H16ZM16 19H7v21l6-3V25h3M30 19h9v21l-6-3V25h-3M23 14c0-9 8-7 14-7M37 4h7v6h-7M24 18l-3 4h4l-3 4"
  :cable    => "M3 35h8v5H3ZM11 37.5c16 0 22-7 22-18a10 11 0 0 0-20 0c0 11 10 15 25 15M41.5 31a3.5 3.5 0 1 0 .01 0"
  :seal     => "M4 22a20 11 0 1 0 40 0 20 11 0 1 0-40 0v5a20 11 0 0 0 40 0v-5M13 22a11 5 0 1 0 22 0 11 5 0 1 0-22 0M15 24.5q9-6 18 0"
  :bracket  => "M12 6h24q6 0 6 6v24q0 6-6 6H12q-6 0-6-6V12q0-6 6-6ZM24 16a8 8 0 1 0 .01 0M12 10a2 2 0 1 0 .01 0M36 10a2 2 0 1 0 .01 0M12 34a2 2 0 1 0 .01 0M36 34a2 2 0 1 0 .01 0"
  :fastener => "M14 5h20v9H14ZM20 5v9M28 5v9M11 14h26v3H11ZM19 17v24l2 2h6l2-2V17M19 28l10-2M19 33l10-2M19 38l10-2"
  :other    => "M24 5l17 9v20l-17 9-17-9V14ZM7 14l17 9 17-9M24 23v20"
}
