{"pupils":[{"id":1,"name":"Ana","born":2019,"history":[{"placed":"borrowing"},{"slip":{"day":"2027-03-01","code":{"skill":"borrowing","seed":357299},"is_check":false,"outcome":{"marked":[1,2,3,4]}}},{"slip":{"day":"2027-03-02","code":{"skill":"borrowing","seed":760439},"is_check":false,"outcome":{"marked":[1,2,3,4]}}},{"slip":{"day":"2027-03-03","code":{"skill":"subtract_to_100","seed":240058},"is_check":false,"outcome":{"marked":[]}}},{"slip":{"day":"2027-03-04","code":{"skill":"subtract_to_100","seed":643198},"is_check":false,"outcome":{"marked":[]}}},{"slip":{"day":"2027-03-05","code":{"skill":"borrowing","seed":122817},"is_check":false,"outcome":{"marked":[1,2,3,4]}}},{"slip":{"day":"2027-03-06","code":{"skill":"borrowing","seed":525957},"is_check":false,"outcome":{"marked":[1,2,3,4]}}},{"slip":{"day":"2027-03-07","code":{"skill":"carrying","seed":5576},"is_check":false,"outcome":{"marked":[]}}},{"slip":{"day":"2027-03-08","code":{"skill":"carrying","seed":408716},"is_check":false,"outcome":{"marked":[]}}},{"slip":{"day":"2027-03-09","code":{"skill":"borrowing","seed":811856},"is_check":false,"outcome":{"marked":[1,2,3,4]}}},{"slip":{"day":"2027-03-10","code":{"skill":"borrowing","seed":291475},"is_check":false,"outcome":{"marked":[1,2,3,4]}}}]}],"next_id":2,"is_example":false}
