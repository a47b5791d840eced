import system { FakeLog, FakeStdout }

test "the demo prints its headings and their evidence" {
  var stdout = FakeStdout.new()
  code = with Console = edit stdout, Log = FakeLog.new() { main() }
  expect code == 0
  expect stdout.out.utf8_lossy() == """
    cust_id         Customer ID
    cust_addr_ln2   Customer address line 2
    CustDOB         Customer date of birth
    ORD_NO          Order number
    ord_dt          Order date
    ord_st          Order status
    st_addr         Street address
    po_nbr          Purchase order number
    prod_cd         Prod code                ?
    unit_wt_kg      Unit weight kilograms
    qty_shpd        Quantity shipped
    disc_pct        Discount percent
    vat_amt         Value added tax amount
    whs_id          Warehouse ID
    warehouse_zone  Warehouse zone           ?
    1st_pmt_dt      1st payment date
    xfr_flg         Xfr flg                  ?

    ord_st: order status
      ord = order (10 points: a prefix; used 4 times in the prose; beside "status" 1 time in the prose)
      st = status (4 points: a prefix; used 1 time in the prose; beside "order" 1 time in the prose)
        or street (1 point: a prefix; used 1 time in the prose)

    prod_cd: prod code
      prod has no clear winner
        or product (5 points: a prefix; used 1 time in the prose)
        or production (5 points: a prefix; used 1 time in the prose)
      cd = code (4 points: a word without its vowels; used 1 time in the prose)

    """
}
