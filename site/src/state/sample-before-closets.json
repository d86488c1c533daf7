{"title":"14 Alder Lane (sample)","plan":{"rooms":[{"id":1,"name":"Kitchen","box":{"x":{"from":84,"to":252},"y":{"from":0,"to":144}},"finish":"hardwood","ceiling":96},{"id":2,"name":"Dining room","box":{"x":{"from":252,"to":396},"y":{"from":0,"to":144}},"finish":"hardwood","ceiling":96},{"id":3,"name":"Hall","box":{"x":{"from":84,"to":252},"y":{"from":144,"to":192}},"finish":"hardwood","ceiling":96},{"id":4,"name":"Living room","box":{"x":{"from":252,"to":396},"y":{"from":144,"to":300}},"finish":"hardwood","ceiling":96},{"id":5,"name":"Laundry","box":{"x":{"from":0,"to":84},"y":{"from":0,"to":96}},"finish":"vinyl","ceiling":96},{"id":6,"name":"Bath","box":{"x":{"from":0,"to":84},"y":{"from":96,"to":192}},"finish":"tile","ceiling":96},{"id":7,"name":"Bedroom","box":{"x":{"from":0,"to":144},"y":{"from":192,"to":300}},"finish":"carpet","ceiling":96},{"id":8,"name":"Study","box":{"x":{"from":144,"to":252},"y":{"from":192,"to":300}},"finish":"laminate","ceiling":96}],"openings":[{"id":11,"run":{"axis":"y","at":252,"span":{"from":48,"to":108}},"kind":"open","has_threshold":false},{"id":12,"run":{"axis":"x","at":144,"span":{"from":108,"to":144}},"kind":"doorway","has_threshold":false},{"id":13,"run":{"axis":"x","at":144,"span":{"from":294,"to":354}},"kind":"doorway","has_threshold":true},{"id":14,"run":{"axis":"y","at":252,"span":{"from":150,"to":186}},"kind":"doorway","has_threshold":true},{"id":15,"run":{"axis":"y","at":84,"span":{"from":48,"to":78}},"kind":"doorway","has_threshold":false},{"id":16,"run":{"axis":"y","at":84,"span":{"from":153,"to":183}},"kind":"doorway","has_threshold":true},{"id":17,"run":{"axis":"x","at":192,"span":{"from":102,"to":132}},"kind":"doorway","has_threshold":false},{"id":18,"run":{"axis":"x","at":192,"span":{"from":204,"to":234}},"kind":"doorway","has_threshold":false},{"id":19,"run":{"axis":"x","at":300,"span":{"from":306,"to":342}},"kind":"doorway","has_threshold":true}],"cabinets":[{"id":21,"room":1,"kind":"fridge","box":{"x":{"from":84,"to":120},"y":{"from":0,"to":30}},"back":"north","condition":"by_the_rules"},{"id":22,"room":1,"kind":"base","box":{"x":{"from":120,"to":144},"y":{"from":0,"to":24}},"back":"north","condition":"by_the_rules"},{"id":23,"room":1,"kind":"sink","box":{"x":{"from":144,"to":180},"y":{"from":0,"to":24}},"back":"north","condition":"by_the_rules"},{"id":24,"room":1,"kind":"dishwasher","box":{"x":{"from":180,"to":204},"y":{"from":0,"to":24}},"back":"north","condition":"by_the_rules"},{"id":25,"room":1,"kind":"base","box":{"x":{"from":204,"to":228},"y":{"from":0,"to":24}},"back":"north","condition":"by_the_rules"},{"id":26,"room":1,"kind":"pantry","box":{"x":{"from":228,"to":252},"y":{"from":0,"to":24}},"back":"north","condition":"by_the_rules"},{"id":27,"room":1,"kind":"upper","box":{"x":{"from":120,"to":144},"y":{"from":0,"to":12}},"back":"north","condition":"by_the_rules"},{"id":28,"room":1,"kind":"upper","box":{"x":{"from":180,"to":228},"y":{"from":0,"to":12}},"back":"north","condition":"by_the_rules"},{"id":29,"room":1,"kind":"base","box":{"x":{"from":174,"to":198},"y":{"from":120,"to":144}},"back":"south","condition":"by_the_rules"},{"id":30,"room":1,"kind":"range","box":{"x":{"from":198,"to":228},"y":{"from":118,"to":144}},"back":"south","condition":"by_the_rules"},{"id":31,"room":1,"kind":"base","box":{"x":{"from":228,"to":252},"y":{"from":120,"to":144}},"back":"south","condition":"by_the_rules"},{"id":32,"room":5,"kind":"washer","box":{"x":{"from":6,"to":33},"y":{"from":0,"to":30}},"back":"north","condition":"by_the_rules"},{"id":33,"room":6,"kind":"vanity","box":{"x":{"from":0,"to":36},"y":{"from":96,"to":117}},"back":"north","condition":"by_the_rules"}],"patches":[{"id":41,"number":1,"name":"Dishwasher leak","wet":{"floor":{"x":{"from":162,"to":222},"y":{"from":0,"to":60}}}},{"id":42,"number":2,"name":"Behind the dishwasher","wet":{"wall":{"room":1,"side":"north","span":{"from":168,"to":216},"height":10}}},{"id":43,"number":3,"name":"Run-off","wet":{"floor":{"x":{"from":204,"to":276},"y":{"from":42,"to":84}}}}]},"policy":{"hardwood":{"reach":"to_threshold","takes_baseboard":true,"price":12.50},"laminate":{"reach":"to_threshold","takes_baseboard":true,"price":6.00},"vinyl":{"reach":"whole_room","takes_baseboard":false,"price":5.50},"carpet":{"reach":"whole_room","takes_baseboard":false,"price":4.50},"tile":{"reach":"wet_area","takes_baseboard":false,"price":14.00},"floor_margin":12,"floors_under_built_ins":false,"cut_heights":[24,48],"cut_clearance":12,"wall_margin":12,"wick_height":0,"opens_far_side":false,"replaces_whole_baseboard":false,"working_room":6,"lifts_whole_countertop":true,"replaces_wet_cabinets":true,"matching":"same_run","painting":"same_wall","wallboard_price":4.00,"baseboard_price":5.00,"cabinet_price":160.00,"appliance_price":85.00,"countertop_price":30.00,"new_base_price":260.00,"new_pantry_price":420.00,"new_upper_price":190.00,"wall_paint_price":1.10,"baseboard_paint_price":1.50}}
