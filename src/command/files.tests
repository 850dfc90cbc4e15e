// Files that are written in unusual ways, and are still read.
import server/scenarios
import ../main { expect_report, with_tool }
import ./samples { coarse }

test "a spreadsheet's export is read, with its own columns, blank rows and zones" with scenarios {
  sheet = """
    \u{feff}arrival,height_m,north_km,school,east_km
    2027-01-06T10:15:32.321Z,40,0,"Ashford Primary",0
    2027-01-06 11:15:34.668 +0100 CET,47,4.5,"Birchwood High, Upper",31.2
    ,,,,
    2027-01-06T02:15:34.925-08:00,54,27.9,"École du Cèdre",-6.8
    2027-01-06T10:15:35.697999Z,61,-12.6,"Dale Academy",-21.4

    2027-01-06T16:00:36.514+05:45,68,-33.1,"Elm Street",9.7
    2027-01-06 10:15:33.569 UTC,75,-10.2,"Fernhill",16.5

    """
  with_tool(() => {
    scenarios.write_file("pooled.csv", sheet.replace("\n", "\r\n"))
    expect_report(
      "pooled.csv {coarse}",
      "",
      """
        Location  east 6 km, north 4 km
        Depth     12 km
        Began     2027-01-06T10:15:29.996Z
        Score     64 ms of timing error in all
        Grid      east -10 to 30 km, north -20 to 20 km, depth 0 to 30 km, every 2 km

        No distant point of the grid fits almost as well.

        School                 Timing error
        Ashford Primary               -8 ms
        Birchwood High, Upper        +20 ms
        École du Cèdre               -12 ms
        Dale Academy                   0 ms
        Elm Street                    -9 ms
        Fernhill                     +15 ms

        """,
    )
  })
}
