{"pupils":[{"id":1,"name":"Luz","born":2018,"history":[{"placed":"easy_tables"},{"slip":{"day":"2027-03-01","code":{"skill":"easy_tables","seed":357299},"is_check":false,"outcome":"unmarked"}},{"slip":{"day":"2027-03-02","code":{"skill":"easy_tables","seed":760439},"is_check":false,"outcome":"unmarked"}}]},{"id":2,"name":"Beto","born":2018,"history":[{"placed":"middle_tables"},{"slip":{"day":"2027-03-01","code":{"skill":"middle_tables","seed":4551},"is_check":false,"outcome":"unmarked"}},{"slip":{"day":"2027-03-02","code":{"skill":"middle_tables","seed":407691},"is_check":false,"outcome":"unmarked"}}]},{"id":3,"name":"Ana","born":2018,"history":[{"placed":"hard_tables"},{"slip":{"day":"2027-03-01","code":{"skill":"hard_tables","seed":575324},"is_check":false,"outcome":{"marked":[1,2]}}},{"slip":{"day":"2027-03-02","code":{"skill":"hard_tables","seed":54943},"is_check":false,"outcome":"unmarked"}}]}],"next_id":4,"is_example":false}
